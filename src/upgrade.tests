// before_uses/ is a data folder that the built server saved before parts had uses. Beside the
// sample stock, it has AC-02, described as "Pro Controller", and CA-02, a "Garmin data lead".
// - R-3 failed with AC-01, passed with AC-02, and was released.
// - G-1 and G-2 failed with CA-01, which was then condemned. A pass with CA-02 ended G-1's retest.
// before_rack/ is one that it saved before there was a scrap rack. It has the sample stock, and
// Ann's R-17, which failed with CH-01 and was released.
import calls { Edit }
import test_tabs
import server/scenarios { TestClient, anonymous, checkpoint, kill, start }
import ./account { mailed_code, signed_in }
import ./floor {
  answer_to, borrowing, checking, grade_with, lead_with_stock, listed, put_on_rack, status_of,
  words_in,
}
import ./main { play, play_on }
import ./rack
import ./reset
import ./returns
import ./rows { Details }
import ./stock

with scenarios

const before_uses_0: [u8] = embed "before_uses/state.0"
const before_uses_1: [u8] = embed "before_uses/state.1"
const before_uses_end: [u8] = embed "before_uses/state.end"
const before_rack_0: [u8] = embed "before_rack/state.0"
const before_rack_1: [u8] = embed "before_rack/state.1"
const before_rack_end: [u8] = embed "before_rack/state.end"

table Folder  | first: [u8]   | journal: [u8] | journal_end: [u8] {
  before_uses | before_uses_0 | before_uses_1 | before_uses_end
  before_rack | before_rack_0 | before_rack_1 | before_rack_end
}

// Starts the server on that folder, and gives the scene its admin.
fn play_upgraded(folder: Folder, scene: fn(TestClient)) {
  files: [(Str, [u8])] = [
    ("data/state.0", folder.first),
    ("data/state.1", folder.journal),
    ("data/state.end", folder.journal_end),
  ]
  play_on(files, () => scene(back_in("admin")))
}

// A scene can't check a password that the built server hashed, so they choose theirs again.
fn back_in(name: Str) -> TestClient {
  since = checkpoint()
  anonymous().send(Server.reset.send_link("{name}@example.com"))
  anonymous().send(Server.reset.set_password(mailed_code(name, since), "a-password"))
  signed_in(name)
}

fn redescribe_and_restart(lead: TestClient) {
  seen = listed(lead, "AC-02").details
  _ = lead.send(Server.stock.update("AC-02", Edit.of(seen, Details {
    ..seen,
    name: "Switch dock",
  })))

  kill()
  start([])
}

fn uses(viewer: TestClient) -> List<Text> {
  ["AC-01", "AC-02", "CA-01", "CH-01"].map(tag => listed(viewer, tag).use else "none")
}

test "a saved cable or accessory takes its description as its use, and keeps that" {
  play_upgraded(:before_uses, lead => {
    expected: List<Text> = ["Switch dock", "Pro Controller", "Garmin charging clip", "none"]
    expect uses(lead) == expected
    redescribe_and_restart(lead)
    expect uses(lead) == expected
  })
}

fn standing_of(viewer: TestClient, number: Str) -> Text {
  summary = copy viewer.send(Server.returns.story(number)).summary
  needed = summary.job.retests.filter_map(it => it.use).join(", ")
  "{summary.job.outcome.name}, {summary.status.name} [{needed}]"
}

test "saved verdicts count by their parts' uses, but no return or retest is reopened" {
  play_upgraded(:before_uses, lead => {
    if each(false, true) { redescribe_and_restart(lead) }
    expect standing_of(lead, "R-3") == "failed, released []"
    steps = copy lead.send(Server.returns.story("R-3")).steps
    expect steps.size == 2 and steps.all(it => it.counts and it.entry.retest is none)
    expect standing_of(lead, "G-1") == "failed, on_bench []"
    expect standing_of(lead, "G-2") == "failed, retest [Garmin charging clip]"
  })
}

test "a return that was released before there was a rack is off it until it's released again"
    with test_tabs {
  play_upgraded(:before_rack, lead => {
    ann = back_in("Ann")
    expect status_of(lead, "R-17") == "released" and lead.send(Server.rack.list()).is_empty()
    expect lead.send(Server.rack.scrap(["R-17"])) fails e and e.kind is :invalid
    tab = lead.open_tab("/returns/R-17")
    expect words_in(tab, ".facts dd")[0] == "Released"
    tab.visit("/scrap")
    expect answer_to(tab, "R-17")
      == "Don't scrap R-17. It was released before there was a rack, so it isn't on it."
    lead.send(checking(lead, "CH-01", :faulty))
    expect status_of(lead, "R-17") == "retest"
    put_on_rack(ann, "R-17", ["CH-02"])
    expect status_of(lead, "R-17") == "quarantined CH-02"
  })
}

test "replies keep the names that a page from an earlier release expects" {
  play(() => {
    lee = lead_with_stock()
    grade_with(lee, "CH-01", "R-1", :failed)
    lee.send(checking(lee, "CH-01", :faulty))
    for number in ["R-2", "R-1"] { _ = lee.send(borrowing("CH-02", number)) }
    story = lee.post_call(Server.returns.story("R-1"))
    for name in ["doubts", "is_ready", "recall"] { expect story.contains("\"{name}\":") }
  })
}
