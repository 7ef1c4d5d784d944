// The returns on every bench, and those that have been released.
import extra/data_table { DataTable, FilterOption, Query, column }
import widgets/relative_time { RelativeTime }
import ../../src/returns { Status }
import ./return_pieces { JobBadge, ReturnLink, status_label }
import ./shell { Shell }

view ReturnsScreen(
  edit search: Text = "",
  edit filter: Text = "",
  edit sort: Text = "",
  edit page: Int = 1,
  edit page_size: Int = 25,
) at "/returns" in Shell {
  live found = await Server.returns.list(@search)
  live query = Query {
    search: @search,
    filter: @filter,
    sort: @sort,
    page: @page,
    page_size: @page_size,
  }

  live statuses = Status.all.map(it => FilterOption { value: it.name, label: status_label(it) })
  live columns = [
    column("job.number", "Return"),
    column("job.model", "Model"),
    column("grader", "Grader", filter: true),
    column("status", "Status", options: @statuses),
    column("job.outcome", "Verdict"),
    column("parts", "Parts on loan", has_data: false),
    column("job.active_at", "Last activity"),
  ]
  live table = data_table.table(
    @found,
    it => it.job.number,
    @columns,
    @query,
    default_sort: "-job.active_at",
    on.query: (@search, @filter, @sort, @page, @page_size) = value.parts(),
  )

  <title>"Returns"</title>
  <hgroup>
    <h1>"Returns"</h1>
    <p>
      "All that are open, and the last 200 released. To find an older one, search for its number."
    </p>
  </hgroup>
  <DataTable
    table={@table}
    label="Returns"
    empty="A return is listed once a part is borrowed for it."
  >
    view cell(item, field) {
      match field {
        "job.number" => <ReturnLink number={item.job.number} class="row-link"/>
        "status" => "{status_label(item.status)}"
        "job.outcome" => <JobBadge job={item.job}/>
        "parts" => <span class="code">{item.job.loans.map(part => part.tag).join(", ")}</span>
        "job.active_at" => <RelativeTime at={item.job.active_at} is_past={true}/>
        else => "{@table.cell_text(item, field)}"
      }
    }
  </DataTable>
}
