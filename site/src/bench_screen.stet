// The first screen, where a grader finds a part.
import ../../src/account
import ../../src/catalog
import ./finder { Finder }
import ./parts_screen { EmptyCatalog }
import ./shell { Shell }

view BenchScreen(edit model: Text = "") at "/" in Shell {
  live me = await Server.account.me()
  live parts = await Server.catalog.list()

  <title>"Bench"</title>
  <h1 class="sr-only">"Bench"</h1>
  if @parts.is_empty() {
    <EmptyCatalog is_lead={@me.is_lead}/>
  } else {
    <Finder parts={@parts} search={edit @model}/>
  }
}
