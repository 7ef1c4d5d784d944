// The whole catalog, which leads look after.
import icons { Icon }
import extra/data_table { DataTable, column }
import ../../src/account
import ../../src/catalog { Listing }
import ./check_dialog { CheckDialog }
import ./edit_part_dialog { EditPartDialog }
import ./new_part_dialog { NewPartDialog }
import ./part_health { FailRate, HealthStats, NextCheck }
import ./part_pieces { EmptyCatalog, KindLabel, PartLink, Whereabouts }
import ./shell { Shell }

view PartsScreen() at "/parts" in Shell {
  live me = await Server.account.me()
  live parts = await Server.catalog.list()
  var is_adding = false

  <title>"Parts"</title>
  <header>
    <h1>"Parts"</h1>
    if @me.is_lead {
      <button class="primary" on.click={@is_adding = true}>
        <Icon name={icons.plus}/>"Add a part"
      </button>
    }
  </header>
  if @parts.is_empty() {
    <EmptyCatalog is_lead={@me.is_lead}/>
  } else {
    <HealthStats parts={@parts}/>
    <PartsTable parts={@parts} is_lead={@me.is_lead}/>
  }
  if @is_adding { <NewPartDialog on.close={@is_adding = false}/> }
}

view PartsTable(parts: List<Listing>, is_lead: Bool) {
  var editing_tag: Text? = none
  var checking_tag: Text? = none
  live columns = [
    column("tag", "Tag"),
    column("kind", "Kind", filter: true, also_shows: ["use"]),
    column("details.name", "Part", cell_class: "wrap", also_shows: ["details.fits"]),
    column("where", "Where", has_data: false),
    column("standing.fail_count", "Fails since check", searchable: false),
    column("check_due", "Next check", searchable: false),
    data_table.actions_column("Actions", width: 130),
  ]
  live table = data_table.table(parts, part => part.tag, @columns, default_sort: "check_due")

  <DataTable table={@table} label="Parts">
    view cell(part, field) {
      match field {
        "tag" => <PartLink tag={part.tag}/>
        "kind" => <KindLabel part={part}/>
        "details.name" => "{part.details.name}"
        "where" => <Whereabouts part={part}/>
        "standing.fail_count" => <FailRate part={part}/>
        "check_due" => <NextCheck part={part}/>
        else => if is_lead {
          <div class="actions">
            if part.standing.condition is not :faulty {
              <button
                class="small"
                aria-label="Check {part.tag}"
                on.click={@checking_tag = part.tag}
              >
                "Check"
              </button>
            }
            <button
              class="small ghost"
              aria-label="Edit {part.tag}"
              on.click={@editing_tag = part.tag}
            >
              "Edit"
            </button>
          </div>
        }
      }
    }
  </DataTable>
  if parts.first_where(part => part.tag == @editing_tag) is some(part) {
    <EditPartDialog part={part} on.close={@editing_tag = none}/>
  }
  if parts.first_where(part => part.tag == @checking_tag) is some(part) {
    <CheckDialog part={part} on.close={@checking_tag = none}/>
  }
}
