// The whole catalog, which leads look after.
import icons { Icon }
import extra/data_table { DataTable, column }
import ../../src/account
import ../../src/catalog { Listing }
import ./new_part_dialog { NewPartDialog }
import ./part_actions { PartAction, PartButtons, PartDialog }
import ./part_health { FailRate, HealthStats, NextCheck }
import ./part_pieces { EmptyCatalog, KindLabel, PartLink, Whereabouts }
import ./shell { Shell }

view PartsScreen() at "/parts" in Shell {
  live me = await Server.account.me()
  live parts = await Server.catalog.list()
  var is_adding = false

  <title>"Parts"</title>
  <header>
    <h1>"Parts"</h1>
    if @me.is_lead {
      <button class="primary" on.click={@is_adding = true}>
        <Icon name={icons.plus}/>"Add a part"
      </button>
    }
  </header>
  if @parts.is_empty() {
    <EmptyCatalog is_lead={@me.is_lead}/>
  } else {
    <HealthStats parts={@parts}/>
    <PartsTable parts={@parts} is_lead={@me.is_lead}/>
  }
  if @is_adding { <NewPartDialog on.close={@is_adding = false}/> }
}

view PartsTable(parts: List<Listing>, is_lead: Bool) {
  var started: PartAction? = none
  live columns = [
    column("tag", "Tag"),
    column("kind", "Kind", filter: true, also_shows: ["use"]),
    column("details.name", "Part", cell_class: "wrap", also_shows: ["details.fits"]),
    column("where", "Where", has_data: false),
    column("standing.fail_count", "Fails since check", searchable: false),
    column("check_due", "Next check", searchable: false),
    data_table.actions_column("Actions", width: 130),
  ]
  live table = data_table.table(parts, part => part.tag, @columns, default_sort: "check_due")

  <DataTable table={@table} label="Parts">
    view cell(part, field) {
      match field {
        "tag" => <PartLink tag={part.tag}/>
        "kind" => <KindLabel part={part}/>
        "details.name" => "{part.details.name}"
        "where" => <Whereabouts part={part}/>
        "standing.fail_count" => <FailRate part={part}/>
        "check_due" => <NextCheck part={part}/>
        else => if is_lead {
          <div class="actions"><PartButtons part={part} on.start={@started = value}/></div>
        }
      }
    }
  </DataTable>
  <PartDialog parts={parts} started={edit @started}/>
}
