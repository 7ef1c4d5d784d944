// The first screen, where a grader finds a part.
import extra/data_table { column }
import ../../src/catalog
import ./shell { Shell }

view BenchScreen() at "/" in Shell {
  live parts = await Server.catalog.list()
  live columns = [
    column("tag", "Tag"), column("details.name", "Part"), column("details.shelf", "Shelf"),
  ]
  live table = data_table.table(@parts, part => part.tag, @columns)

  <title>"Bench"</title>
  <h1>"Find a test part"</h1>
  <data_table.Table table={@table} label="Test parts" empty="There are no parts yet."/>
}
