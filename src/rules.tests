// These tests break each rule on purpose. The mutations never do, so nothing else would notice if a
// rule were weakened or removed.
import server/saved_state
import ../share/labels { Cause, Condition, Model, Use }
import ./roles { Role }
import ./rows { Booking, Check, Details, Disposal, Part, Progress, Retest, Return, Stamp, Verdict }
import ./soundness { all_queues_are_sound, all_scrap_is_sound }

const stamp = Stamp { user_id: "lee", at: Moment.epoch() }
const good_check = Check { finding: :good, note: "", by: stamp }

fn charger() -> Part {
  Part {
    kind: :charger,
    details: Details { name: "Charger", fits: ["V11"], shelf: "A1" },
    checked_at: Moment.epoch(),
  }
}

fn accessory(use: Use) -> Part { Part { ..charger(), kind: :accessory, use } }

fn return_of(grader_id: Str) -> Return {
  Return { model: "V11", grader_id, opened_at: Moment.epoch() }
}

// Each grader's return has their name as its number.
fn booking(grader: Str) -> Booking {
  Booking { id: grader, return_number: grader, grader_id: grader, bench: 1, since: Moment.epoch() }
}

fn fail_by(grader: Str, tag: Str) -> Verdict {
  Verdict {
    return_number: grader,
    tag,
    kind: :charger,
    round: 1,
    grader_id: grader,
    grade: :failed,
    note: "",
    at: Moment.epoch(),
  }
}

fn retest_of(number: Str, tag: Str) -> Retest {
  Retest { return_number: number, tag, kind: :charger, raised: stamp, was_released: false }
}

// Ann has CH-1. CH-2 is on its shelf, and Bo and then Cy are waiting for it. CH-3 is free,
// and Bo's return has failed with it. Ann's and Di's returns failed with BAD, and await retests.
// Bo's failed with it too, but before its last good check. Ed has CH-4, and no verdict yet.
// He also has CH-5, which no longer fits. Fay's return has nothing under way, and Gus's has been
// released.
fn sample_state() -> State {
  var sample = State {}
  for tag in ["CH-1", "CH-2", "CH-3", "CH-4"] { sample.parts.put(tag, charger()) }
  sample.parts.put("DOCK", accessory("Dock"))
  sample.parts.put("OLD", Part { ..charger(), condition: :retired })
  for grader in ["ann", "bo", "cy", "di", "ed", "fay"] {
    sample.returns.put(grader, return_of(grader))
  }

  sample.returns.put("gus", Return { ..return_of("gus"), released: stamp })
  sample.loans.put("CH-1", booking("ann"))
  sample.loans.put("CH-4", booking("ed"))
  sample.parts.put("CH-5", charger_for(["V8"]))
  sample.loans.put("CH-5", booking("ed"))
  sample.queues.put("CH-2", [booking("bo"), booking("cy")])
  sample.checks.put(("CH-3", "c1"), good_check)
  sample.parts.put("BAD", Part { ..charger(), condition: :faulty })
  for grader in ["ann", "di"] {
    sample.verdicts.put(grader, fail_by(grader, "BAD"))
    sample.retests.put(grader, retest_of(grader, "BAD"))
  }

  sample.verdicts.put("v0", Verdict { ..fail_by("bo", "BAD"), round: 0 })
  sample.verdicts.put("v1", fail_by("bo", "CH-3"))
  sample
}

// Returns the name of the rule that this edit breaks, or "" if it's allowed. Lee is the lead.
fn broken_by(user_id: Str, make_edit: fn(edit State)) -> Text {
  broken_from(sample_state(), user_id, make_edit)
}

fn broken_from(before: State, user_id: Str, make_edit: fn(edit State)) -> Text {
  role = if user_id == "lee" { Role.lead } else { Role.grader }
  var after = copy before, tx = saved_state.fake_tx(user_id, Moment.epoch(), role.rank())
  make_edit(edit after)
  saved_state.run_rules(before, after, edit tx)
  tx.broken_rule.map(it => "{it.text()}") else ""
}

test "only a lead names someone else" {
  expect broken_by(each("ann", "lee"), db => db.names.put("ann", "Ann")) == ""
  expect broken_by("bo", db => db.names.put("ann", "Ann")) == "only a lead names someone else"
}

test "only a lead changes the catalog" {
  (user_id, expected) = each(("lee", ""), ("ann", "only a lead changes the catalog"))
  expect broken_by(user_id, db => db.parts.put("CH-9", charger())) == expected
  still_retired = Check { ..good_check, finding: :retired }
  expect broken_by(user_id, db => db.checks.put(("OLD", "c2"), still_retired)) == expected
}

fn replace_part(tag: Str, part: Part) -> Text { broken_by("lee", db => db.parts.put(tag, part)) }

test "a part's past is never rewritten" {
  rule = "a part's past is never rewritten"
  expect replace_part("CH-1", Part { ..charger(), round: 2 }) == rule
  expect replace_part("CH-3", Part { ..charger(), round: each(0, 3) }) == rule
  expect replace_part("CH-3", Part { ..charger(), kind: :remote }) == rule
  expect replace_part("DOCK", accessory("Controller")) == rule
  expect replace_part("BAD", charger()) == rule
  expect broken_by("lee", db => db.parts.remove("CH-3")) == rule
  expect broken_by("lee", db => db.checks.remove(("CH-3", "c1"))) == rule
}

fn check_into(part: Part, tag: Str = "CH-3", finding: Condition = :good) -> Text {
  broken_by("lee", db => {
    db.parts.put(tag, part)
    db.checks.put((tag, "c2"), Check { ..good_check, finding })
  })
}

test "only a good check begins a round" {
  (rule, next) = ("only a good check begins a round", Part { ..charger(), round: 2 })
  expect check_into(next) == ""
  expect replace_part("CH-3", next) == rule
  expect check_into(Part { ..next, condition: each(:retired, :faulty) }) == rule
}

test "a part is what its last check found" {
  (rule, retired) =
    ("a part is what its last check found", Part { ..charger(), condition: :retired })
  expect check_into(retired, finding: :retired) == ""
  expect check_into(Part { ..charger(), round: 2 }, tag: "OLD") == ""
  expect replace_part("OLD", charger()) == rule and replace_part("CH-3", retired) == rule
  expect check_into(charger(), tag: "OLD", finding: each(:good, :retired)) == rule
  expect check_into(charger(), finding: each(:good, :retired, :faulty)) == rule
  expect broken_by("lee", db => db.checks.put(("NONE", "c2"), good_check)) == rule
}

test "only a good check changes a part's date" {
  rule = "only a good check changes a part's date"
  redated = Part { ..charger(), checked_at: Moment.epoch() + 1h }
  expect replace_part("CH-3", redated) == rule
  expect check_into(Part { ..redated, condition: :retired }, finding: :retired) == rule
  expect check_into(Part { ..redated, round: 2 }) == rule  // It isn't the time of the check.
}

test "a part on loan isn't retired" {
  expect check_into(Part { ..charger(), condition: :retired }, tag: "CH-1", finding: :retired)
    == "a part on loan isn't retired"
  expect check_into(Part { ..charger(), condition: :faulty }, tag: "CH-1", finding: :faulty) == ""
}

test "only a known-good part is used" {
  (rule, anns) = ("only a known-good part is used", fail_by("ann", "CH-1"))
  expect broken_by("cy", db => db.loans.put(each("OLD", "BAD", "NONE"), booking("cy"))) == rule
  expect record("ann", each(Verdict { ..anns, round: 2 }, Verdict { ..anns, kind: :remote }))
    == rule
}

test "a part has one loan at a time" {
  expect broken_by("bo", db => db.loans.put("CH-1", booking("bo")))
    == "a part has one loan at a time"
}

const anns_next = Booking { ..booking("ann"), id: "next", return_number: "next" }

// Ann records these verdicts, and `loan` takes the place of hers of CH-1. Her next return is new.
fn carry_on(loan: Booking, verdicts: [Verdict]) -> Text {
  broken_by("ann", db => {
    db.returns.put("next", return_of("ann"))
    db.loans.put("CH-1", loan)
    for index, verdict in verdicts { db.verdicts.put("new-{index}", verdict) }
  })
}

test "a loan gives way only to its grader's next return, at her bench, and after a verdict" {
  (rule, anns) = ("a part has one loan at a time", fail_by("ann", "CH-1"))
  expect carry_on(anns_next, [copy anns]) == ""
  expect carry_on(anns_next, []) == rule and carry_on(anns_next, [fail_by("ann", "CH-3")]) == rule
  expect carry_on(Booking { ..anns_next, return_number: "ann" }, [copy anns]) == rule
  expect carry_on(Booking { ..anns_next, grader_id: "bo" }, [copy anns]) == rule
  expect carry_on(Booking { ..anns_next, bench: 2 }, [copy anns]) == rule
}

test "graders borrow for their own returns" {
  rule = "graders borrow for their own returns"
  expect broken_by("bo", db => db.loans.put("CH-3", booking("bo"))) == ""
  expect broken_by(each("ann", "lee"), db => db.loans.put("CH-3", booking("bo"))) == rule
  for_anns_return = Booking { ..booking("bo"), return_number: "ann" }
  expect broken_by("bo", db => db.loans.put("CH-3", for_anns_return)) == rule
  expect broken_by(each("ann", "lee"), db => db.loans.remove("CH-1")) == ""
  expect broken_by("bo", db => db.loans.remove("CH-1")) == rule
}

// Hal borrows CH-3 for a new return.
fn borrow_for(model: Model) -> Text {
  broken_by("hal", db => {
    db.returns.put("hal", Return { ..return_of("hal"), model })
    db.loans.put("CH-3", booking("hal"))
  })
}

test "a part is lent for a model that it fits" {
  expect borrow_for(each("V11", "v-11")) == ""
  expect borrow_for(each("V8", "V1", "V11+", "-")) == "a part is lent for a model that it fits"
}

fn charger_for(fits: List<Model>) -> Part {
  Part { ..charger(), details: Details { ..charger().details, fits } }
}

// Hal queues for CH-1 with a new return.
fn queue_for(model: Model) -> Text {
  broken_by("hal", db => {
    db.returns.put("hal", Return { ..return_of("hal"), model })
    db.set_queue("CH-1", [booking("hal")])
  })
}

test "a return waits only for a part that fits it" {
  rule = "a return waits only for a part that fits it"
  expect queue_for("v-11") == "" and queue_for("V8") == rule
  expect replace_part("CH-2", charger_for(["V8", "v-11"])) == ""
  expect replace_part("CH-2", charger_for(["V8"])) == rule
}

test "nobody jumps the queue" {
  expect broken_by("bo", db => db.loans.put("CH-2", booking("bo"))) == ""
  grader = each("ann", "cy")
  expect broken_by(grader, db => db.loans.put("CH-2", booking(grader))) == "nobody jumps the queue"
}

fn reorder(user_id: Str, graders: [Str]) -> Text {
  broken_by(user_id, db => db.set_queue("CH-2", graders.map(grader => booking(grader))))
}

test "a queue keeps its order" {
  rule = "a queue keeps its order"
  expect reorder("ann", ["bo", "cy", "ann"]) == "" and reorder(each("bo", "lee"), ["cy"]) == ""
  expect reorder("ann", ["bo", "ann", "cy"]) == rule
  expect reorder("lee", ["bo", "cy", "ann"]) == rule
  expect reorder(each("cy", "lee"), ["cy", "bo"]) == rule
  expect reorder("cy", ["cy"]) == rule
}

type Grader = ann | bo | cy | di

// `keeps_order` compares only neighbors, so this compares it with the rule in its plainest form.
test "a queue is in order when it's those who stayed, and then those who joined" (
  were: List<Grader>,
  are: List<Grader>,
) {
  (old_queue, queue) = (queue_of(were), queue_of(are))
  stayed = old_queue.filter(place => queue.has(place))
  joined = queue.filter(place => not old_queue.has(place))
  expect keeps_order(old_queue, queue) == (queue == stayed + joined)
}

// A grader who comes twice has only the first place.
fn queue_of(graders: [Grader]) -> List<Booking> {
  Map.of(graders, grader => (grader, booking(grader.name))).values()
}

// In the sample, each return that has a verdict has failed.
fn release(edit db: State, number: Str) {
  has_failed = db.verdicts.count_by(it => it.return_number, number) > 0
  _ = db.returns.update(number, item => {
    item.released = stamp
    if has_failed { item.disposal = :on_rack }
  })
}

test "a place belongs to an open return and its grader" {
  rule = "a place belongs to an open return and its grader"
  expect broken_by(each("cy", "lee"), db => release(edit db, "cy")) == rule
  expect broken_by(each("cy", "lee"), db => db.returns.remove("cy")) == rule
  expect replace_return("cy", return_of("fay")) == rule
  place = Booking { ..booking("gus"), return_number: each("gus", "fay", "none") }
  expect broken_by("gus", db => db.set_queue("CH-1", [copy place])) == rule
  released_and_left = broken_by("cy", db => {
    release(edit db, "cy")
    db.set_queue("CH-2", [booking("bo")])
  })

  expect released_and_left == ""
}

test "a return has one place in a queue" {
  again = Booking { ..booking("bo"), id: "again" }
  expect broken_by("bo", db => db.set_queue("CH-1", [copy again])) == ""
  expect broken_by("bo", db => db.set_queue("CH-2", [booking("bo"), booking("cy"), copy again]))
    == "a return has one place in a queue"
}

// The two rules above would refuse these first, so this calls the function itself.
test "the queues are sound to begin with" {
  var db = sample_state()
  expect all_queues_are_sound(db)
  db.set_queue("CH-3", [booking("bo"), booking(each("bo", "gus", "none"))])
  expect not all_queues_are_sound(db)
}

test "only a lead changes another's return" {
  rule = "only a lead changes another's return"
  expect broken_by(each("fay", "lee"), db => release(edit db, "fay")) == ""
  expect broken_by("bo", db => release(edit db, "cy")) == rule
  expect broken_by(each("bo", "cy"), db => db.returns.put("cy", return_of("bo"))) == rule
}

fn replace_return(number: Str, item: Return) -> Text {
  broken_by("lee", db => db.returns.put(number, item))
}

test "only an open return changes hands" {
  rule = "only an open return changes hands"
  expect replace_return("fay", return_of("lee")) == ""
  expect replace_return("fay", Return { ..return_of("lee"), released: stamp }) == rule
  expect replace_return("gus", return_of("gus")) == ""
  expect replace_return("gus", Return { ..return_of("lee"), released: each(none, some(stamp)) })
    == rule
}

test "a return keeps its model" {
  other = Return { ..return_of("fay"), model: "V8" }
  expect broken_by(each("fay", "lee"), db => db.returns.put("fay", other))
    == "a return keeps its model"
}

test "a loan belongs to its return's grader" {
  expect replace_return("ed", return_of("bo")) == "a loan belongs to its return's grader"
}

test "a return with a loan isn't released" {
  rule = "a return with a loan isn't released"
  expect broken_by(each("ann", "lee"), db => release(edit db, "ann")) == rule
  expect broken_by("lee", db => db.returns.remove("ed")) == rule
  lent_and_released = broken_by("cy", db => {
    release(edit db, "cy")
    db.loans.put("CH-3", booking("cy"))
  })

  expect lent_and_released == rule
}

fn record(user_id: Str, verdict: Verdict) -> Text {
  broken_by(user_id, db => {
    db.loans.remove(verdict.tag)
    db.verdicts.put("v2", verdict)
  })
}

test "graders record their own verdicts" {
  (rule, anns) = ("graders record their own verdicts", fail_by("ann", "CH-1"))
  expect record("ann", anns) == ""
  expect record("lee", each(anns, Verdict { ..anns, grader_id: "lee" })) == rule
  expect record("ann", Verdict { ..anns, grader_id: "bo" }) == rule
  expect record("ann", Verdict { ..anns, return_number: "bo" }) == rule
  expect record("ann", fail_by("ann", "CH-3")) == rule
  expect broken_by("ann", db => db.verdicts.put("v2", anns)) == rule
  expect carry_on(anns_next, [Verdict { ..anns, return_number: "next" }]) == rule
}

test "a verdict is from a part that fits" {
  expect record("ed", fail_by("ed", "CH-4")) == ""
  expect record("ed", fail_by("ed", "CH-5")) == "a verdict is from a part that fits"
}

test "a verdict is never changed" {
  (rule, user_id) = ("a verdict is never changed", each("bo", "lee"))
  passed = Verdict { ..fail_by("bo", "CH-3"), grade: :passed }
  expect broken_by(user_id, db => db.verdicts.put("v1", passed)) == rule
  expect broken_by(user_id, db => db.verdicts.remove("v1")) == rule
  expect broken_by(user_id, db => db.returns.remove("bo")) == rule
}

// Condemns CH-3, and sends back the fail with it as a retest of `number`.
fn condemn(number: Str, tag: Str = "CH-3") -> Text {
  broken_by("lee", db => {
    db.parts.put("CH-3", Part { ..charger(), condition: :faulty })
    db.checks.put(("CH-3", "c2"), Check { ..good_check, finding: :faulty })
    db.retests.put("v1", retest_of(number, tag))
  })
}

test "a condemned part's fails are all retested" {
  expect condemn("bo") == ""
  expect check_into(Part { ..charger(), condition: :faulty }, finding: :faulty)
    == "a condemned part's fails are all retested"
}

test "a fail is retested only if its part was faulty or didn't fit" {
  rule = "a fail is retested only if its part was faulty or didn't fit"
  expect condemn("cy") == rule and condemn("bo", tag: "BAD") == rule
  expect broken_by("lee", db => db.retests.put(each("v1", "v9"), retest_of("bo", "CH-3"))) == rule
  expect broken_by("lee", db => db.retests.put("v0", retest_of("bo", "BAD"))) == rule
  expect refit_and_send(["V8"], :misfit) == ""
  expect refit_and_send(["V8"], :faulty) == rule and refit_and_send(["v-11"], :misfit) == rule
}

// Changes CH-3's models, and sends back Bo's fail with it.
fn refit_and_send(fits: List<Model>, cause: Cause) -> Text {
  broken_by("lee", db => {
    db.parts.put("CH-3", charger_for(fits))
    db.retests.put("v1", Retest { ..retest_of("bo", "CH-3"), cause })
  })
}

// Ends the retest of `number`. If Ann is asking, she also records the verdict v2 on her return.
fn end_retest(user_id: Str, number: Str, progress: Progress) -> Text {
  broken_by(user_id, db => {
    db.retests.put(number, Retest { ..retest_of(number, "BAD"), progress })
    if user_id != "ann" { return }
    db.loans.remove("CH-1")
    db.verdicts.put("v2", fail_by("ann", "CH-1"))
  })
}

test "a retest ends by a verdict or a waiver" {
  rule = "a retest ends by a verdict or a waiver"
  expect end_retest("ann", "ann", :retested("v2")) == ""
  expect end_retest("ann", "ann", :retested("ann")) == rule
  expect end_retest("ann", "di", :retested("v2")) == rule
  expect end_retest("lee", "di", :waived(by: stamp, reason: "Gone")) == ""
  expect end_retest("di", "di", :waived(by: Stamp { ..stamp, user_id: "di" }, reason: "Gone"))
    == rule
  expect broken_by("lee", db => db.retests.remove("di")) == rule
  sent_again = Retest { ..retest_of("di", "BAD"), cause: :misfit }
  expect broken_by("lee", db => db.retests.put("di", sent_again)) == rule
}

// Di's return awaits a retest with a dock, and she ends that by a verdict with this part.
fn answer_with(part: Part) -> Text {
  var before = sample_state()
  before.parts.put("NEW", part)
  before.loans.put("NEW", booking("di"))
  before.retests.put("di", Retest { ..retest_of("di", "DOCK"), kind: :accessory })
  broken_from(before, "di", db => {
    db.loans.remove("NEW")
    db.verdicts.put("v2", Verdict { ..fail_by("di", "NEW"), kind: part.kind })
    _ = db.retests.update("di", retest => { retest.progress = :retested("v2") })
  })
}

test "a retest is answered only by a part of the same kind and use" {
  expect answer_with(accessory(each("Dock", "d-ock"))) == ""
  other = each(accessory("Controller"), Part { ..accessory("Dock"), kind: :cable }, charger())
  expect answer_with(other) == "a retest ends by a verdict or a waiver"
}

test "a return with a retest isn't released" {
  expect broken_by(each("di", "lee"), db => release(edit db, "di"))
    == "a return with a retest isn't released"
}

fn released_as(grader_id: Str, disposal: Disposal) -> Return {
  Return { ..return_of(grader_id), released: stamp, disposal }
}

// The sample, after Hal's return has failed with CH-3 in that round and been released.
fn with_hals(disposal: Disposal, round: Int) -> State {
  var db = sample_state()
  db.returns.put("hal", released_as("hal", disposal))
  db.verdicts.put("v3", Verdict { ..fail_by("hal", "CH-3"), round })
  db
}

fn dispose_of_hals(before: State, user_id: Str, disposal: Disposal) -> Text {
  broken_from(before, user_id, db => db.returns.put("hal", released_as("hal", disposal)))
}

test "the rack has the returns that are released as failed" {
  rule = "the rack has the returns that are released as failed"
  var reopened = with_hals(:off_rack, 1)
  reopened.returns.put("hal", return_of("hal"))
  expect dispose_of_hals(reopened, "hal", :on_rack) == ""
  expect dispose_of_hals(reopened, "hal", :off_rack) == rule
  expect replace_return("fay", released_as("fay", :on_rack)) == rule
  expect dispose_of_hals(with_hals(:on_rack, 1), "lee", :off_rack) == rule
  expect dispose_of_hals(with_hals(:off_rack, 1), "lee", :on_rack) == rule
}

test "only a lead scraps a return, and only a cleared one" {
  (rule, cleared) = ("only a lead scraps a return, and only a cleared one", with_hals(:on_rack, 0))
  by_hal = Disposal.scrapped(Stamp { ..stamp, user_id: "hal" })
  expect dispose_of_hals(cleared, "lee", :scrapped(stamp)) == ""
  expect dispose_of_hals(cleared, each("hal", "lee"), by_hal) == rule
  expect dispose_of_hals(with_hals(:on_rack, 1), "lee", :scrapped(stamp)) == rule
  expect dispose_of_hals(with_hals(:off_rack, 0), "lee", :scrapped(stamp)) == rule
  grader = each("fay", "new")
  expect replace_return(grader, released_as(grader, :scrapped(stamp))) == rule
}

test "a scrapped return never changes" {
  (rule, before) = ("a scrapped return never changes", with_hals(:scrapped(stamp), 0))
  expect broken_from(before, each("hal", "lee"), db => db.returns.put("hal", return_of("hal")))
    == rule
  expect dispose_of_hals(before, "lee", :scrapped(Stamp { ..stamp, user_id: "max" })) == rule
  sent_back = broken_from(before, "lee", db => {
    db.parts.put("CH-3", charger_for(["V8"]))
    db.retests.put("v3", Retest { ..retest_of("hal", "CH-3"), cause: :misfit })
  })

  expect sent_back == rule
  var lent = copy before
  lent.loans.put("CH-3", booking("hal"))
  tested = broken_from(lent, "hal", db => {
    db.loans.remove("CH-3")
    db.verdicts.put("v4", fail_by("hal", "CH-3"))
  })

  expect tested == rule
}

// The rules above would refuse this first, so this calls the function as a start does.
test "what has been scrapped is sound to begin with" {
  expect all_scrap_is_sound(with_hals(:scrapped(stamp), 0))
  expect not all_scrap_is_sound(with_hals(:scrapped(stamp), 1))
}
