// before_uses/ is a data folder that the built server saved before parts had uses. Beside the
// sample stock, it has AC-02, described as "Pro Controller", and CA-02, a "Garmin data lead".
// - R-3 failed with AC-01, passed with AC-02, and was released.
// - G-1 and G-2 failed with CA-01, which was then condemned. A pass with CA-02 ended G-1's retest.
import calls { Edit }
import server/scenarios { TestClient, kill, start }
import ./account { signed_in }
import ./floor { listed }
import ./main { play_on }
import ./returns
import ./rows { Details }
import ./stock

with scenarios

const first_file: [u8] = embed "before_uses/state.0"
const journal: [u8] = embed "before_uses/state.1"
const journal_end: [u8] = embed "before_uses/state.end"

fn play_upgraded(scene: fn(TestClient)) {
  files: [(Str, [u8])] = [
    ("data/state.0", first_file),
    ("data/state.1", journal),
    ("data/state.end", journal_end),
  ]
  play_on(files, () => scene(signed_in("admin")))
}

fn redescribe_and_restart(lead: TestClient) {
  seen = listed(lead, "AC-02").details
  _ = lead.send(Server.stock.update("AC-02", Edit.of(seen, Details {
    ..seen,
    name: "Switch dock",
  })))

  kill()
  start([])
}

fn uses(viewer: TestClient) -> List<Text> {
  ["AC-01", "AC-02", "CA-01", "CH-01"].map(tag => listed(viewer, tag).use else "none")
}

test "a saved cable or accessory takes its description as its use, and keeps that" {
  play_upgraded(lead => {
    expected: List<Text> = ["Switch dock", "Pro Controller", "Garmin charging clip", "none"]
    expect uses(lead) == expected
    redescribe_and_restart(lead)
    expect uses(lead) == expected
  })
}

fn standing_of(viewer: TestClient, number: Str) -> Text {
  summary = copy viewer.send(Server.returns.story(number)).summary
  needed = summary.job.doubts.filter_map(it => it.use).join(", ")
  "{summary.job.outcome.name}, {summary.status.name} [{needed}]"
}

test "saved verdicts count by their parts' uses, but no return or retest is reopened" {
  play_upgraded(lead => {
    if each(false, true) { redescribe_and_restart(lead) }
    expect standing_of(lead, "R-3") == "failed, released []"
    steps = copy lead.send(Server.returns.story("R-3")).steps
    expect steps.size == 2 and steps.all(it => it.counts and it.entry.recall is none)
    expect standing_of(lead, "G-1") == "failed, on_bench []"
    expect standing_of(lead, "G-2") == "failed, retest [Garmin charging clip]"
  })
}
