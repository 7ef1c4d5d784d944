// The search for a model, and the table of parts that fit it.
import icons { Icon }
import extra/data_table { column }
import widgets/combobox { Combobox }
import ../../share/labels { Model, tidy_code }
import ../../share/models
import ../../src/catalog { Listing }
import ./lending_pieces { offer }
import ./part_pieces { KindLabel, PartLink, Whereabouts }

const max_suggestions = 8
const part_buttons = ".finder tbody button"

// Moves the focus up or down the table's buttons, or to the first if it's elsewhere.
pub fn step_focus(by: Int) {
  buttons = Window.find(part_buttons, "aria-label")
  if buttons.is_empty() { return }
  next = buttons.find_where(((_, is_focused)) => is_focused).map(at => at + by) else 0
  Window.focus_match(part_buttons, next.clamp(0, buttons.size - 1))
}

pub view Finder(parts: List<Listing>, edit search: Text, on.borrow: Text) {
  live good = parts.filter(part => part.standing.condition is :good)

  // A model is still known when its last part has gone, or its name would match a longer one.
  live known = models.distinct(parts.flat_map(part => part.details.fits)).sorted()
  live wanted = models.matching(@known, @search)
  live is_partial =
    not @search.is_blank() and not @wanted.is_empty() and models.named(@known, @search) is none
  live offered = if @wanted.is_empty() { models.inside(@known, @search) } else { [] }
  live wanted_keys = Set.of(@wanted.map(model => models.key(model)))

  // A part's own tag finds it too, for someone who has it in their hand.
  live found = @good.filter(part => {
    part.tag == tidy_code(@search)
      or part.details.fits.any(model => @wanted_keys.has(models.key(model)))
  })

  live columns = [
    column("tag", "Tag"),
    column("kind", "Kind"),
    column("details.name", "Part", cell_class: "wrap"),
    column("where", "Where", has_data: false),
    column("waiting", "Waiting", cell_class: "waiting", has_data: false),
    data_table.actions_column("Borrow", width: 88),
  ]
  live table = data_table.table(@found, part => part.tag, @columns)

  <div class="finder" class.idle={@search.is_blank()}>
    <ModelSearch search={edit @search} wanted={@wanted}/>
    <p class="muted" role="status">{summary(@found.size, @wanted, @search)}</p>
    if @is_partial {
      <p class="alert warning" role="status">"No model has exactly the name “{@search.trim()}”."</p>
    }
    if not @offered.is_empty() {
      <p class="row offers">
        "Is it one of these?"
        for model in @offered {
          <button
            class="small"
            on.click={
              @search = model
              Window.focus("model")
            }
          >
            {model}
          </button>
        }
      </p>
    }
    <data_table.Table table={@table} label="Known-good parts" empty="Try fewer words.">
      view cell(part, field) {
        match field {
          "tag" => <PartLink tag={part.tag}/>
          "kind" => <KindLabel part={part}/>
          "details.name" => <div>
            {part.details.name}<small>{part.details.fits.join(", ")}</small>
          </div>
          "where" => <Whereabouts part={part}/>
          "waiting" => "{part.queue.map(place => place.grader).join(", ")}"
          else => <BorrowButton part={part} on.click={on.borrow(part.tag)}/>
        }
      }
    </data_table.Table>
    if @table.page_count > 1 { <data_table.Footer table={@table}/> }
  </div>
}

view BorrowButton(part: Listing, ...button) {
  live verb = offer(part).verb

  <button class="small offer-{offer(part).name}" aria-label="{@verb} {part.tag}" ...>
    {@verb}
  </button>
}

// Suggestions would cover the table, so they're offered only while there's a choice to make.
view ModelSearch(edit search: Text, wanted: List<Model>) {
  live is_unclear = wanted.size > 1 and not @search.is_blank()

  <div class="input" on.keydown.enter.prevent={Window.focus_match(part_buttons, 0)}>
    <Icon name={icons.search}/>
    <Combobox
      id="model"
      aria-label="Model"
      placeholder="Type the model, such as Dyson V11"
      autofocus
      no_options=""
      text={@search}
      options={wanted[..if @is_unclear { min(wanted.size, max_suggestions) } else { 0 }]}
      on.input={@search = value}
      on.pick={@search = value}
    >
      view row(model) { {model} }
    </Combobox>
  </div>
}

fn summary(count: Int, wanted: [Model], search: Str) -> Text {
  parts = count.with_noun("known-good part", "known-good parts")
  if count == 0 { return "No known-good part fits “{search.trim()}”." }
  if search.is_blank() or wanted.is_empty() { return parts }
  if wanted is [only] { "{parts} for {only}" } else { "{parts} for {wanted.size} models" }
}
