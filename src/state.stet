// What the server saves. Rows are held in memory, and each change is synced to a log on disk before
// the reply is sent.
import server/members
import server/saved_state
import server/store
import ../share/labels { Bench }
import ../share/models
import ./access { Actor }
import ./roles { Role }
import ./rows {
  Booking, Check, LoanIndexes, Part, Retest, RetestIndexes, Return, ReturnIndexes, Verdict,
  VerdictIndexes,
}
import ./rules
import ./soundness

pub type UserName = Text
  where not it.is_blank() and it.char_count() <= 100, "Enter a name of up to 100 characters."

// Everyone who is signed in may read all of these rows, so none is private.
pub type State {
  // By user id. Show these to others, and not email addresses.
  pub names: store.Table<Text, UserName> = store.Table(),
  pub parts: store.Table<Text, Part> = store.Table(),            // by tag
  pub checks: store.Table<(Text, Text), Check> = store.Table(),  // by tag and id

  // By number.
  pub returns: store.Table<Text, Return, store.InMemory, ReturnIndexes> = store.Table(),

  // These are by the part's tag, so a part has room for only one loan.
  pub loans: store.Table<Text, Booking, store.InMemory, LoanIndexes> = store.Table(),
  pub queues: store.Table<Text, List<Booking>> = store.Table(),

  // By id, so they're in the order that they were recorded.
  pub verdicts: store.Table<Text, Verdict, store.InMemory, VerdictIndexes> = store.Table(),
  pub retests: store.Table<Text, Retest, store.InMemory, RetestIndexes> = store.Table(),

  // Where each person last borrowed from, by user id.
  pub benches: store.Table<Text, Bench> = store.Table(),
}

pub State is store.Tables

// A part keeps its use and is never removed, so a verdict or a retest needs only its tag.
pub fn State.use_of(self, tag: Str) -> Text? { @parts.get(tag)?.use }

// Uses are compared as models are.
pub fn State.use_key(self, tag: Str) -> Text? { @use_of(tag).map(use => models.key(use)) }

pub fn State.is_scrapped(self, number: Str) -> Bool {
  @returns.get(number) is some(item) and item.disposal is :scrapped(_)
}

pub fn State.queue(self, tag: Str) -> List<Booking> { @queues.get(tag) else [] }

// Empty queues aren't kept, so it's cheap to look through all of them.
pub fn State.set_queue(edit self, tag: Str, queue: List<Booking>) {
  if queue.is_empty() { @queues.remove(tag) } else { @queues.put(tag, queue) }
}

pub fn State.is_turn_of(self, tag: Str, return_number: Str) -> Bool {
  first = @queue(tag).first() else return true
  first.return_number == return_number
}

pub const database = saved_state.Database<State>.new()

// Users sign in with an email address that they've shown is theirs. Their session is in a cookie.
pub const store_options: saved_state.Options = saved_state.Options {
  members: members.Options {
    token_transport: :cookie,
    names: :confirmed_emails,
    // So that an admin who leaves can be removed by another.
    top_role: Role.admin.rank(),
  },
}

pub State is saved_state.Stored {
  keeps_members = true
  keeps_jobs = true
  staff_role = Role.lead.rank()  // The lowest rank for an export that takes `Staff`.

  // This runs after every change, whichever mutation, job or sign-up made it. If a rule is broken,
  // nothing is saved. rules.stet spells each one out, and `stet prove` shows that no mutation can
  // break any but the first.
  fn rules(before: State, after: State, edit tx: saved_state.Tx) {
    // A new table won't compile until it's listed here, as a reminder to give it a rule.
    State {
      names: _,
      parts: _,
      checks: _,
      returns: _,
      loans: _,
      queues: _,
      verdicts: _,
      retests: _,
      benches: _,
    } = after

    actor = Actor.of(tx)

    tx.guard_rule("only a lead names someone else", rules.names_are_own(before, after, actor))

    leads_only =
      tx.keeps_rule("only a lead changes the catalog", rules.leads_keep_parts(before, after, actor))
    proved require leads_only

    checks_stay =
      tx.keeps_rule("a part's past is never rewritten", rules.parts_keep_their_past(before, after))
    proved require checks_stay

    by_checks = tx.keeps_rule(
      "only a good check begins a round",
      rules.rounds_begin_with_a_check(before, after),
    )
    proved require by_checks

    as_found = tx.keeps_rule(
      "a part is what its last check found",
      rules.conditions_follow_checks(before, after),
    )
    proved require as_found

    as_dated = tx.keeps_rule(
      "only a good check changes a part's date",
      rules.dates_follow_rounds(before, after, tx.now),
    )
    proved require as_dated

    not_retired =
      tx.keeps_rule("a part on loan isn't retired", rules.lent_parts_are_not_retired(before, after))
    proved require not_retired

    only_good =
      tx.keeps_rule("only a known-good part is used", rules.used_parts_are_good(before, after))
    proved require only_good

    one_loan =
      tx.keeps_rule("a part has one loan at a time", rules.loans_are_not_replaced(before, after))
    proved require one_loan

    own_loans = tx.keeps_rule(
      "graders borrow for their own returns",
      rules.loans_are_own(before, after, actor),
    )
    proved require own_loans

    fitting =
      tx.keeps_rule("a part is lent for a model that it fits", rules.lent_parts_fit(before, after))
    proved require fitting

    awaited_fit = tx.keeps_rule(
      "a return waits only for a part that fits it",
      rules.awaited_parts_fit(before, after),
    )
    proved require awaited_fit

    in_turn = tx.keeps_rule("nobody jumps the queue", rules.loans_go_in_turn(before, after))
    proved require in_turn

    in_order = rules.queues_keep_order(before, after, actor)
    tx.guard_rule("a queue keeps its order", in_order)

    own_returns = tx.keeps_rule(
      "only a lead changes another's return",
      rules.returns_are_own(before, after, actor),
    )
    proved require own_returns

    grader_stays = tx.keeps_rule(
      "only an open return changes hands",
      rules.returns_move_only_while_open(before, after),
    )
    proved require grader_stays

    model_stays =
      tx.keeps_rule("a return keeps its model", rules.returns_keep_their_model(before, after))
    proved require model_stays

    own_verdicts = tx.keeps_rule(
      "graders record their own verdicts",
      rules.verdicts_are_own(before, after, actor),
    )
    proved require own_verdicts

    verdicts_fit =
      tx.keeps_rule("a verdict is from a part that fits", rules.verdict_parts_fit(before, after))
    proved require verdicts_fit

    verdicts_stay =
      tx.keeps_rule("a verdict is never changed", rules.verdicts_are_fixed(before, after))
    proved require verdicts_stay

    all_traced = tx.keeps_rule(
      "a condemned part's fails are all retested",
      rules.no_fail_is_missed(before, after),
    )
    proved require all_traced

    only_traced = tx.keeps_rule(
      "a fail is retested only if its part was faulty or didn't fit",
      rules.retests_have_cause(before, after),
    )
    proved require only_traced

    ended_well = tx.keeps_rule(
      "a retest ends by a verdict or a waiver",
      rules.retests_end_properly(before, after, actor),
    )
    proved require ended_well

    only_failed = tx.keeps_rule(
      "the rack has the returns that are released as failed",
      rules.failed_returns_are_racked(before, after),
    )
    proved require only_failed

    only_cleared = tx.keeps_rule(
      "only a lead scraps a return, and only a cleared one",
      rules.only_cleared_returns_are_scrapped(before, after, actor, tx.now),
    )
    proved require only_cleared

    is_final = rules.scrapped_returns_are_fixed(before, after)
    tx.guard_rule("a scrapped return never changes", is_final)

    // No mutation can break the guards about queues or scrap, here or below. Only tests skip these
    // proofs.
    if not tx.skips_proof {
      proved require if soundness.has_sound_queues(before) { in_order }
      proved require if soundness.has_sound_queues(before) { soundness.has_sound_queues(after) }
      proved require if soundness.has_sound_scrap(before) { is_final }
      proved require if soundness.has_sound_scrap(before) { soundness.has_sound_scrap(after) }
    }
  }

  // These are kept in the same way, and a new release also tests them on the rows that it finds.
  fn invariants(before: State, after: State, edit checks: saved_state.Checks) {
    nothing_packed = checks.keeps_rule(
      "a return with a loan isn't released",
      rules.lent_returns_are_open(before, after),
    )
    proved require nothing_packed

    with_grader = checks.keeps_rule(
      "a loan belongs to its return's grader",
      rules.loans_stay_with_their_grader(before, after),
    )
    proved require with_grader

    retested_first = checks.keeps_rule(
      "a return with a retest isn't released",
      rules.sent_back_returns_are_open(before, after),
    )
    proved require retested_first

    checks.guard_rule(
      "a place belongs to an open return and its grader",
      rules.places_are_for_open_returns(before, after),
    )

    checks.guard_rule(
      "a return has one place in a queue",
      rules.places_are_not_repeated(before, after),
    )

    checks.guard_rule(
      "the queues are sound to begin with",
      before.queues.size() > 0 or soundness.all_queues_are_sound(after),
    )

    proved require if soundness.has_sound_queues(before) and checks.have_passed() {
      soundness.has_sound_queues(after)
    }

    checks.guard_rule(
      "what has been scrapped is sound to begin with",
      before.returns.size() > 0 or soundness.all_scrap_is_sound(after),
    )

    proved require if soundness.has_sound_scrap(before) and checks.have_passed() {
      soundness.has_sound_scrap(after)
    }
  }
}
