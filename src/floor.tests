// Helpers that the scenes share.
import calls { Edit, ExportCall, Seen }
import tasks
import test_tabs { BrowserTab, css }
import server/scenarios { TestClient, wait }
import ../share/labels { Condition, Grade, Model, Outcome }
import ./bench
import ./catalog { Listing }
import ./checks
import ./lending { Placing }
import ./next_return
import ./people { invited }
import ./release { Filing, Releasing }
import ./returns
import ./rows { Details }
import ./stock
import ./verdicts

// Returns Lee, a lead, who has loaded the sample stock.
pub fn lead_with_stock() -> TestClient {
  lee = invited("Lee", :lead).0
  lee.send(Server.stock.load_samples())
  lee
}

pub fn listed(viewer: TestClient, tag: Str) -> Listing {
  copy (viewer.send(Server.catalog.list()).first_where(it => it.tag == tag)
    else panic("no such part"))
}

// The texts in one column of the screen's table, counting from 1.
pub fn column_of(tab: BrowserTab, number: Int) -> List<Text> {
  tab.texts(css("tbody tr > :nth-child({number})"))
}

// Asks for a part to test a Dyson V11, which CH-01, CH-02 and BA-01 fit.
pub fn borrowing(tag: Str, number: Str, bench: Int = 1) -> ExportCall<Placing> {
  Server.lending.borrow(tag, number, "Dyson V11", bench)
}

// A part's loan as its return, grader and bench, such as "R-1 Ann 4".
pub fn holder_of(viewer: TestClient, tag: Str) -> Text? {
  listed(viewer, tag).loan.map(it => "{it.return_number} {it.grader} {it.bench}")
}

// The grader's open returns, in the order that her bench shows them.
pub fn on_bench(grader: TestClient) -> List<Text> {
  grader.send(Server.bench.mine()).jobs.map(job => job.number)
}

// The numbers of everyone's returns, sorted.
pub fn all_returns(viewer: TestClient) -> List<Text> {
  viewer.send(Server.returns.list("")).map(it => it.job.number).sorted()
}

// The returns that are waiting for a part, in order.
pub fn waiting_for(viewer: TestClient, tag: Str) -> List<Text> {
  listed(viewer, tag).queue.map(place => place.return_number)
}

// The words in each element that matches, with one space between them.
pub fn words_in(tab: BrowserTab, selector: Str) -> List<Text> {
  tab.texts(css(selector)).map(text => text.words().list().join(" "))
}

pub fn scan(tab: BrowserTab, text: Str) {
  for c in text.chars { tab.press("{c}") }
  tab.press("enter")
}

// Scans a number on the Scrap screen, and returns what that says of it.
pub fn answer_to(tab: BrowserTab, number: Str) -> Text {
  scan(tab, number)
  words_in(tab, ".answer").join("")
}

// Ends the part's present loan.
pub fn handing_back(viewer: TestClient, tag: Str, grade: Grade?) -> ExportCall<()> {
  loan = listed(viewer, tag).loan else panic("it isn't on loan")
  Server.verdicts.hand_back(tag, loan.id, grade, "")
}

// Ends it with a verdict, and asks for the part for the next return.
pub fn carrying_on(
  viewer: TestClient,
  tag: Str,
  grade: Grade,
  next: Str,
  note: Str = "",
) -> ExportCall<Placing> {
  loan = listed(viewer, tag).loan else panic("it isn't on loan")
  Server.next_return.carry_on(tag, loan.id, grade, note, next)
}

// Each of a return's verdicts as its grade, part and note, oldest first.
pub fn verdicts_of(viewer: TestClient, number: Str) -> List<Text> {
  steps = viewer.send(Server.returns.story(number)).steps
  steps.map(it => Text("{it.entry.grade.name} {it.entry.tag} {it.entry.note}".trim()))
}

// Borrows a free part, and hands it straight back with a verdict.
pub fn grade_with(
  grader: TestClient,
  tag: Str,
  number: Str,
  grade: Grade,
  model: Model = "Dyson V11",
) {
  expect grader.send(Server.lending.borrow(tag, number, model, 1)) is :lent
  grader.send(handing_back(grader, tag, grade))
}

// What the return's page shows now. If there's no such return, the call is still made up.
fn filing_of(viewer: TestClient, number: Str) -> Filing {
  story = viewer.send(Server.returns.story(number)) catch e {
    if e.kind is not :not_found { fail e }
    return Filing { number, opened_at: Moment.epoch(), grader_id: "", is_released: false }
  }

  copy story.filing
}

pub fn releasing(viewer: TestClient, number: Str, outcome: Outcome) -> ExportCall<()> {
  opened_at = filing_of(viewer, number).opened_at
  Server.release.release(Seen.of(Releasing { number, opened_at, outcome }))
}

// Fails a Dyson V11 with each of these parts in turn, and releases it.
pub fn put_on_rack(grader: TestClient, number: Str, tags: [Str]) {
  for tag in tags { grade_with(grader, tag, number, :failed) }
  grader.send(releasing(grader, number, :failed))
}

// A return's status, and then the parts that it waits on.
pub fn status_of(viewer: TestClient, number: Str) -> Text {
  summary = copy viewer.send(Server.returns.story(number)).summary
  "{summary.status.name} {summary.waits_on.join(" ")}".trim()
}

pub fn discarding(viewer: TestClient, number: Str) -> ExportCall<()> {
  Server.release.discard(Seen.of(filing_of(viewer, number)))
}

pub fn moving(viewer: TestClient, number: Str, grader_id: Str) -> ExportCall<()> {
  Server.release.reassign(Seen.of(filing_of(viewer, number)), grader_id)
}

pub fn checking(viewer: TestClient, tag: Str, finding: Condition) -> ExportCall<()> {
  Server.checks.record(Seen.of(listed(viewer, tag).standing), finding, "")
}

pub fn refit(lead: TestClient, tag: Str, fits: List<Model>) {
  seen = listed(lead, tag).details
  _ = lead.send(Server.stock.update(tag, Edit.of(seen, Details { ..seen, fits })))
}

// One caller's lead in a race. `simulate` tries only about a dozen orders of anything as long as a
// scene, but it does so for each of these.
pub data HeadStart { caller: Int, length: Duration }

pub fn any_head_start(count: Int) -> HeadStart {
  HeadStart { caller: each(0..count), length: each(0ms, 1ms, 2ms, 4ms, 50ms) }
}

pub fn HeadStart.hold_back(self, caller: Int) {
  if caller != @caller { wait(@length) }
}

// Two people each send a call at about the same moment, in many orders. After each, `check` is told
// whether the first call was accepted, and whether the second was.
pub fn race<A: Owned, B: Owned>(
  first: TestClient,
  first_call: ExportCall<A>,
  second: TestClient,
  second_call: ExportCall<B>,
  check: fn(Bool, Bool),
) {
  head_start = any_head_start(2)
  simulate(only: [], () => {
    replies = tasks.map_index(2, i => {
      head_start.hold_back(i)
      if i == 0 { first.post_call(first_call) } else { second.post_call(second_call) }
    })

    check(replies[0].status() < 300, replies[1].status() < 300)
  })
}
