// The scrap rack, and the parts that have to be checked to clear it.
import fields
import locale
import extra/data_table { column }
import ../../src/account
import ../../src/catalog { Listing }
import ../../src/rack { Racked }
import ./check_dialog { CheckDialog }
import ./part_pieces { PartLink, PartLinks, Whereabouts }
import ./return_pieces { ReturnLink }
import ./scan_box { ScanBox }
import ./scrap_dialog { ScrapDialog }
import ./shell { Shell }

view ScrapScreen() at "/scrap" in Shell {
  live me = await Server.account.me()
  live racked = await Server.rack.list()
  live parts = await Server.catalog.list()
  var checking_tag: Text? = none

  <title>"Scrap"</title>
  <div class="scrap stack">
    <hgroup>
      <h1>"Scrap"</h1>
      <p>"A failed return stays on the rack until each part that it failed with passes a check."</p>
    </hgroup>
    <ScanBox/>
    <div class="rack-and-parts">
      <RackTable racked={@racked} is_lead={@me.is_lead}/>
      <PartsToCheck
        awaited={awaited_parts(@parts, @racked)}
        is_lead={@me.is_lead}
        on.check={@checking_tag = value}
      />
    </div>
  </div>
  if @parts.first_where(part => part.tag == @checking_tag) is some(part) {
    <CheckDialog part={part} on.close={@checking_tag = none}/>
  }
}

view RackTable(racked: List<Racked>, is_lead: Bool) {
  // Only the lead changes this. A return stays in it if it stops being cleared, so that the server
  // refuses and names it, and she doesn't take it to have been scrapped.
  var selected = Set<Text>()
  var confirming: List<Text>? = none
  live cleared = racked.filter(it => it.waits_on.is_empty()).map(it => it.number)
  live columns = [
    column("number", "Return"),
    column("model", "Model", cell_class: "wrap"),
    column("grader", "Grader"),
    column("released_at", "Released"),
    column("status", "Status", has_data: false),
    column("waits", "Waits on", cell_class: "wrap", has_data: false),
  ]
  live table = data_table.table(racked, it => it.number, @columns)

  <div class="rack stack">
    <header class="row">
      <h2>"On the rack"</h2>
      if is_lead {
        <button
          class="small end"
          disabled={@cleared.is_empty()}
          on.click={@selected = Set.of(@cleared)}
        >
          "Select all cleared"
        </button>
        <button class="small" disabled={@selected.size == 0} on.click={@selected = Set()}>
          "Select none"
        </button>
        <button
          class="small danger"
          disabled={@selected.size == 0}
          on.click={@confirming = @selected.into_list().sorted()}
        >
          "Scrap {@selected.size} selected…"
        </button>
      }
    </header>
    <data_table.Table table={@table} label="On the rack" empty="The rack is empty.">
      view cell(item, field) {
        match field {
          "number" => <div class="pick">
            if is_lead {
              is_selected = @selected.has(item.number)
              <input
                type="checkbox"
                aria-label="Select {item.number}"
                data-never-store=""
                disabled={not is_selected and not item.waits_on.is_empty()}
                checked={is_selected}
                on.change={
                  if checked {
                    _ = @selected.add(item.number)
                  } else {
                    _ = @selected.swap_remove(item.number)
                  }
                }
              />
            }
            <ReturnLink number={item.number}/>
          </div>
          "released_at" => "{locale.moment_date(item.released_at)}"
          "status" => if item.waits_on.is_empty() {
            <span class="badge success">"Cleared"</span>
          } else {
            <span class="badge warning">"Quarantined"</span>
          }
          "waits" => <span><PartLinks tags={item.waits_on}/></span>
          else => "{@table.cell_text(item, field)}"
        }
      }
    </data_table.Table>
    if not racked.is_empty() {
      <data_table.Footer table={@table} label="Pages of the rack"/>
    }
  </div>
  if @confirming is some(numbers) {
    <ScrapDialog
      numbers={numbers}
      on.done={(@selected, @confirming) = (Set(), none)}
      on.close={@confirming = none}
    />
  }
}

data Awaited { part: Listing, count: Int }

Awaited is fields.Fields

// The part that most returns wait on comes first, and then they go by tag.
fn awaited_parts(parts: [Listing], racked: [Racked]) -> List<Awaited> {
  var counts = Map<Text, Int>()
  for item in racked {
    for tag in item.waits_on { counts.get_or_insert(tag, 0) += 1 }
  }

  awaited = parts.filter_map(part => counts.get(part.tag).map(count => Awaited { part, count }))
  awaited.sorted_by(it => (-it.count, it.part.tag[..]))
}

view PartsToCheck(awaited: List<Awaited>, is_lead: Bool, on.check: Text) {
  live columns = [
    column("part.tag", "Tag"),
    column("where", "Where", has_data: false),
    column("count", "Returns", numeric: true),
    data_table.actions_column("Actions", width: 72),
  ]
  live table = data_table.table(awaited, it => it.part.tag, @columns)

  <div class="to-check stack">
    <h2>"Parts to check"</h2>
    <data_table.Table table={@table} label="Parts to check" empty="No return waits on a part.">
      view cell(item, field) {
        tag = item.part.tag
        match field {
          "part.tag" => <PartLink tag={tag}/>
          "where" => <Whereabouts part={item.part}/>
          "count" => "{item.count}"
          else => if is_lead {
            <button class="small" aria-label="Check {tag}" on.click={on.check(tag)}>"Check"</button>
          }
        }
      }
    </data_table.Table>
    if @table.page_count > 1 { <data_table.Footer table={@table} label="Pages of parts"/> }
  </div>
}
