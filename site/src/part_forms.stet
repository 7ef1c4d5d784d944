// The dialogs in which a lead adds a part or edits one.
import editing { Draft }
import text_search
import widgets/combobox { Combobox, MultiSelect, Option }
import widgets/dialog { Dialog }
import widgets/toasts
import ../../share/labels { Kind, Model, Use }
import ../../share/models
import ../../src/catalog { Listing }
import ../../src/recalls
import ../../src/rows { Details }
import ../../src/stock { Fate, NewPart }
import ./form_buttons { FormButtons }
import ./layout { Field }
import ./return_pieces { SuspectList }

pub view NewPartDialog(on.close) {
  var draft = Draft<NewPart>.blank()

  <Dialog class="task" aria-label="Add a part" on.close={on.close()}>
    <h2>"Add a part"</h2>
    <form
      edits={edit @draft}
      key={1}
      on.submit={
        tag = await Server.stock.add(form)
        toasts.show("{tag} is in the catalog.", kind: :success)
        await on.close()
      }
    >
      <div class="pair">
        <Field label="Tag" value={edit @draft.tag} placeholder="CH-09" required autofocus/>
        <label>
          "Kind"
          <select value={edit @draft.kind} on.change={@draft.use.set(none)}>
            for kind in Kind.all { <option value={kind}>{kind.label}</option> }
          </select>
        </label>
      </div>
      if @draft.kind.value() is some(kind) and kind.has_uses {
        <UseField kind={kind} use={edit @draft.use}/>
      }
      <DetailsFields details={edit @draft.details}/>
      <FormButtons action_label="Add to the catalog" on.cancel={on.close()}/>
    </form>
  </Dialog>
}

// This offers the uses that the kind already has, each in one spelling.
view UseField(kind: Kind, edit use: Draft<Use?>) {
  live parts = Server.catalog.list()
  live named = (@parts else []).filter(part => part.kind == kind).filter_map(part => part.use)
  live known = Map.of(@named.reversed(), it => (models.key(it), it)).values().sorted()
  live offered = @known.filter(it => models.key(it).contains(models.key(@use.text())))

  <div class="field">
    <label for="use">"Use"</label>
    <Combobox
      id="use"
      form-part={edit @use}
      placeholder="Such as Switch dock"
      no_options=""
      text={@use.text()}
      options={@offered[..min(@offered.size, 100)]}
      on.input={editing.enter(edit @use, value)}
      on.pick={editing.enter(edit @use, value)}
    >
      view row(option) { {option} }
    </Combobox>
    <small class="muted">
      "Parts with the same use stand in for each other. It can't be changed."
    </small>
  </div>
}

pub view EditPartDialog(part: Listing, on.close) {
  var draft = Draft.of(part.details)
  live removed = models.removed(part.details.fits, @draft.fits.filter_map(model => model.value()))

  <Dialog class="task" aria-label="Edit {part.tag}" on.close={on.close()}>
    <h2>"Edit {part.tag}"</h2>
    <form
      edits={edit @draft}
      key={part.tag}
      on.submit={
        await Server.stock.update(part.tag, form)
        await on.close()
      }
    >
      <DetailsFields details={edit @draft}/>
      if not part.queue.is_empty() {
        <p class="alert">"If you take a model off, its returns lose their places in the queue."</p>
      }
      if not @removed.is_empty() { <MisfitFields tag={part.tag} removed={@removed}/> }
      <FormButtons action_label="Save" on.cancel={on.close()}/>
    </form>
  </Dialog>
}

table fate_label(fate: Fate) -> Str {
  :sent_back     => "Send them back"
  :left_standing => "Let them stand"
}

view MisfitFields(tag: Text, removed: List<Model>) {
  live found = Server.recalls.misfits(tag, removed)
  live undecided = (@found else []).filter(it => not it.is_scrapped)
  live scrapped = (@found else []).filter(it => it.is_scrapped)

  if not @undecided.is_empty() {
    ids = @undecided.map(it => it.id)
    <p class="alert warning">
      "What you're taking off has {ids.size.with_noun("fail", "fails")} with {tag}. If it didn't fit, send them back for a retest. If you're only correcting a spelling, let them stand."
    </p>
    <SuspectList suspects={@undecided}/>
    for id in ids { <input type="hidden" name="shown" value={id}/> }

    // A choice is about the fails that were listed, so it's cleared when those change.
    <fieldset name="fate" class="findings" key={ids.join(" ")}>
      <legend>"What should become of these fails?"</legend>
      for fate in Fate.all {
        <label>
          <input type="radio" name="fate" value={fate} required data-never-store=""/>
          {fate_label(fate)}
        </label>
      }
    </fieldset>
  }
  if not @scrapped.is_empty() {
    <div class="field scrapped">
      <h3>"Already scrapped"</h3>
      <small class="muted">"These failed with {tag} too, but can't be sent back."</small>
      <SuspectList suspects={@scrapped}/>
    </div>
    for suspect in @scrapped {
      <input type="hidden" name="shown_as_scrapped" value={suspect.id}/>
    }
  }
}

view DetailsFields(edit details: Draft<Details>) {
  <Field label="Description" value={edit @details.name} required/>
  <ModelsField fits={edit @details.fits}/>
  <div class="pair">
    <Field label="Shelf" value={edit @details.shelf} required/>
    <Field
      label="Days between checks"
      value={edit @details.check_every}
      inputmode="numeric"
      required
    />
  </div>
}

// This offers the models that other parts fit, so that each keeps one spelling.
view ModelsField(edit fits: Draft<List<Model>>) {
  var typed = ""
  live parts = Server.catalog.list()
  live known = models.distinct((@parts else []).flat_map(part => part.details.fits))
  live chosen = @fits.map(model => as_option(model.text()))
  live taken = Set.of(@chosen.map(it => it.value))
  live untaken = @known.filter(model => not @taken.has(model))
  live offered = @untaken.filter(model => text_search.contains(model, @typed))

  <div class="field">
    <label for="fits">"Models that it fits"</label>
    <MultiSelect
      id="fits"
      form-part={edit @fits}
      allows_custom={true}
      no_options=""
      chosen={@chosen}
      options={options_for(@typed, @offered)}
      on.search={@typed = value}
      on.change={
        @fits.clear()
        for model in Set.of(value.map(it => Text(it.value.trim()))) {
          if model != "" { editing.enter(edit @fits.add(), model) }
        }
      }
    />
    <small class="muted">"Put a comma after each one."</small>
  </div>
}

// MultiSelect has Enter take its first option, so that's what she typed, even if it's nothing. The
// space keeps it from being left out as one that's already chosen.
fn options_for(typed: Str, offered: [Model]) -> List<Option> {
  if offered.is_empty() { return [] }
  own: Text = offered.first_where(it => it.equals_no_case_ascii(typed.trim())) else typed.trim()
  label: Text = if own == "" { "Type a model, or choose one" } else { "Add “{own}”" }
  others = offered.filter(model => model != own)
  [Option { value: "{own} ", label }] + others[..min(others.size, 8)].map(it => as_option(it))
}

fn as_option(model: Str) -> Option { Option { value: model, label: model } }
