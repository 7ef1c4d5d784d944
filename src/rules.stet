// What every change has to obey. Each function compares the State before a change with the State
// after it, and state.stet refuses the change unless all of them are true. Their helpers are in
// rule_terms.stet and queue_order.stet, and the checks of saved data are in soundness.stet.
import ./access { Actor }
import ./queue_order { has_no_repeat, keeps_order }
import ./rows { Retest, Return, Stamp }
import ./rule_terms { fits, has_no_unconfirmed_fail, have_same_use, is_on_bench, is_open }
import ./state { State }
import ./verdicts

pub fn names_are_own(before: State, after: State, actor: Actor) -> Bool {
  actor.is_lead or after.names.all_changes(before.names, (id, _, _) => id == actor.id)
}

// ## Parts

pub fn leads_keep_parts(before: State, after: State, actor: Actor) -> Bool {
  actor.is_lead
    or (after.parts.all_changes(before.parts, (_, _, _) => false)
      and after.checks.all_changes(before.checks, (_, _, _) => false))
}

// A condemned part stays as it was found, and a round moves on only while nobody is testing with
// the part.
pub fn parts_keep_their_past(before: State, after: State) -> Bool {
  after.checks.all_old_rows(before.checks, _ => false)
    and after.parts.all_changes(before.parts, (tag, old_part, new_part) => {
      was = old_part else return true
      part = new_part else return false
      part.kind == was.kind
        and part.use == was.use
        and (was.condition is not :faulty
          or (part.condition is :faulty and part.round == was.round))
        and (part.round == was.round or (part.round == was.round + 1 and not before.loans.has(tag)))
    })
}

// Otherwise an edit could hide a part's fails from the trace.
pub fn rounds_begin_with_a_check(before: State, after: State) -> Bool {
  after.parts.all_changes(before.parts, (tag, old_part, part) => {
    old_part is none
      or old_part?.round == part?.round
      or (part?.condition == :good
        and after.checks.count_under(tag) > before.checks.count_under(tag))
  })
}

// Otherwise an edit could make a retired part known-good, and it would be lent with no check.
pub fn conditions_follow_checks(before: State, after: State) -> Bool {
  after.parts.all_changes(before.parts, (tag, old_part, part) => {
    old_part is none
      or old_part?.condition == part?.condition
      or after.checks.count_under(tag) > before.checks.count_under(tag)
  })
    and after.checks.all_changes(before.checks, ((tag, _), _, new_check) => {
      check = new_check else return true
      part = after.parts.get(tag) else return false
      part.condition == check.finding
        and (check.finding is not :good or before.parts.get(tag)?.round != part.round)
    })
}

// A part's next check is due by this date, so nothing else may put that off.
pub fn dates_follow_rounds(before: State, after: State, now: Moment) -> Bool {
  after.parts.all_changes(before.parts, (_, old_part, new_part) => {
    was = old_part else return true
    part = new_part else return true
    part.checked_at == if part.round == was.round { was.checked_at } else { now }
  })
}

// Its grader couldn't record the verdict. Lending a retired part is refused by the next rule.
pub fn lent_parts_are_not_retired(before: State, after: State) -> Bool {
  after.parts.all_changes(before.parts, (tag, old_part, part) => {
    part?.condition != :retired or old_part?.condition == :retired or not after.loans.has(tag)
  })
}

// A verdict also has to say truly which kind and round it's from, since the trace goes by those.
pub fn used_parts_are_good(before: State, after: State) -> Bool {
  after.loans.all_changes(before.loans, (tag, _, loan) => {
    loan is none or after.parts.get(tag)?.condition == :good
  })
    and after.verdicts.all_changes(before.verdicts, (_, old_verdict, new_verdict) => {
      if old_verdict is not none { return true }
      verdict = new_verdict else return true
      part = after.parts.get(verdict.tag) else return false
      part.condition is :good and verdict.kind == part.kind and verdict.round == part.round
    })
}

// ## Lending

// A loan has to end before another begins. Both happen in one change only when its grader records a
// verdict with the part, and goes on to another return at the same bench.
pub fn loans_are_not_replaced(before: State, after: State) -> Bool {
  after.loans.all_changes(before.loans, (tag, old_loan, new_loan) => {
    was = old_loan else return true
    loan = new_loan else return true
    loan.grader_id == was.grader_id
      and loan.bench == was.bench
      and loan.return_number != was.return_number
      and not after.verdicts.all_changes(before.verdicts, (_, _, verdict) => verdict?.tag != tag)
  })
}

// A lead can end anyone's loan, but can't begin one for them.
pub fn loans_are_own(before: State, after: State, actor: Actor) -> Bool {
  after.loans.all_old_rows(before.loans, loan => actor.is_lead or loan.grader_id == actor.id)
    and after.loans.all_changes(before.loans, (_, _, new_loan) => {
      loan = new_loan else return true
      loan.grader_id == actor.id and after.returns.get(loan.return_number)?.grader_id == actor.id
    })
}

// A lead may edit a part's models while it's out, so the next rule asks again at the verdict.
pub fn lent_parts_fit(before: State, after: State) -> Bool {
  after.loans.all_changes(before.loans, (tag, _, new_loan) => {
    loan = new_loan else return true
    fits(after, tag, loan.return_number)
  })
}

// Goods that work can fail with the wrong part, so a verdict needs one that still fits.
pub fn verdict_parts_fit(before: State, after: State) -> Bool {
  after.verdicts.all_changes(before.verdicts, (_, old_verdict, new_verdict) => {
    if old_verdict is not none { return true }
    verdict = new_verdict else return true
    fits(after, verdict.tag, verdict.return_number)
  })
}

// Otherwise a part would be held for a return that can't have it. This can be broken by joining a
// queue, or by editing the part.
pub fn awaited_parts_fit(before: State, after: State) -> Bool {
  after.queues.all_changes(before.queues, (tag, _, _) => {
    were_waiting = Set.of(before.queue(tag))
    after.queue(tag).all(place => {
      were_waiting.has(place)
        or fits(after, tag, place.return_number)
        or not after.returns.has(place.return_number)  // Another rule refuses that.
    })
  })
    and after.parts.all_changes(before.parts, (tag, old_part, new_part) => {
      was = old_part else return true
      part = new_part else return true
      part.details.fits == was.details.fits
        or after.queue(tag).all(place => fits(after, tag, place.return_number))
    })
}

pub fn loans_go_in_turn(before: State, after: State) -> Bool {
  after.loans.all_changes(before.loans, (tag, _, new_loan) => {
    loan = new_loan else return true
    queue = before.queues.get(tag) else return true
    queue.is_empty() or queue[0].return_number == loan.return_number
  })
}

// Those who stay keep their order, and a newcomer goes after them in their own name. Only a lead
// removes someone else.
pub fn queues_keep_order(before: State, after: State, actor: Actor) -> Bool {
  after.queues.all_changes(before.queues, (tag, _, _) => {
    (old_queue, queue) = (before.queue(tag), after.queue(tag))
    (were_waiting, are_waiting) = (Set.of(old_queue), Set.of(queue))
    keeps_order(old_queue, queue)
      and queue.all(place => were_waiting.has(place) or place.grader_id == actor.id)
      and old_queue.all(
        place => are_waiting.has(place) or actor.is_lead or place.grader_id == actor.id
      )
  })
}

// Otherwise a part would be held for a return that has gone, or for someone who can't pick it up.
// The queues are only searched for a return that has just left its grader's bench.
pub fn places_are_for_open_returns(before: State, after: State) -> Bool {
  after.queues.all_changes(before.queues, (_, _, new_queue) => {
    queue = new_queue else return true
    queue.all(place => is_on_bench(after, place.return_number, place.grader_id))
  })
    and after.returns.all_changes(before.returns, (number, old_item, _) => {
      was = old_item else return true
      was.released is not none
        or is_on_bench(after, number, was.grader_id)
        or after.queues.all().values().all(queue => queue.all(it => it.return_number != number))
    })
}

pub fn places_are_not_repeated(before: State, after: State) -> Bool {
  after.queues.all_changes(before.queues, (_, _, new_queue) => {
    queue = new_queue else return true
    has_no_repeat(queue)
  })
}

// ## Returns

// Only a lead changes someone else's return, or gives one away.
pub fn returns_are_own(before: State, after: State, actor: Actor) -> Bool {
  actor.is_lead
    or (after.returns.all_old_rows(before.returns, item => item.grader_id == actor.id)
      and after.returns.all_new_values(
        before.returns,
        item => item.grader_id,
        id => id == actor.id,
      ))
}

// A retest goes to the return's grader, so releasing or reopening it mustn't change who that is.
pub fn returns_move_only_while_open(before: State, after: State) -> Bool {
  after.returns.all_changes(before.returns, (_, old_item, new_item) => {
    was = old_item else return true
    item = new_item else return true
    item.grader_id == was.grader_id or (was.released is none and item.released is none)
  })
}

// Its parts were lent for that model.
pub fn returns_keep_their_model(before: State, after: State) -> Bool {
  after.returns.all_changes(before.returns, (_, old_item, new_item) => {
    was = old_item else return true
    item = new_item else return true
    item.model == was.model
  })
}

// This can be broken from either side: by lending to a return that has gone, or by letting one go.
pub fn lent_returns_are_open(before: State, after: State) -> Bool {
  after.loans.all_new_values(
    before.loans,
    loan => loan.return_number,
    number => is_open(after, number),
  )
    and after.returns.all_changes(before.returns, (number, _, _) => {
      is_open(after, number) or after.loans.count_by(it => it.return_number, number) == 0
    })
}

// So a return can't be moved to another grader while it has a loan.
pub fn loans_stay_with_their_grader(before: State, after: State) -> Bool {
  after.loans.all_changes(before.loans, (_, _, new_loan) => {
    loan = new_loan else return true
    after.returns.get(loan.return_number)?.grader_id == loan.grader_id
  })
    and after.returns.all_changes(before.returns, (number, old_item, item) => {
      old_item is none
        or old_item?.grader_id == item?.grader_id
        or after.loans.count_by(it => it.return_number, number) == 0
    })
}

// ## Verdicts

// A verdict ends its grader's own loan, and names that loan's return and part. So it's never on the
// return that has the part afterward.
pub fn verdicts_are_own(before: State, after: State, actor: Actor) -> Bool {
  after.verdicts.all_changes(before.verdicts, (_, old_verdict, new_verdict) => {
    if old_verdict is not none { return true }
    verdict = new_verdict else return true
    loan = before.loans.get(verdict.tag) else return false
    verdict.grader_id == actor.id
      and loan.grader_id == actor.id
      and loan.return_number == verdict.return_number
      and after.loans.get(verdict.tag)?.return_number != loan.return_number
  })
}

// Removing its return would hide a verdict as surely as removing the verdict.
pub fn verdicts_are_fixed(before: State, after: State) -> Bool {
  after.verdicts.all_old_rows(before.verdicts, _ => false)
    and after.returns.all_changes(before.returns, (number, _, item) => {
      item is not none or after.verdicts.count_by(it => it.return_number, number) == 0
    })
}

// ## Retests

// A fail that has been sent back already keeps the retest that it has.
pub fn no_fail_is_missed(before: State, after: State) -> Bool {
  after.parts.all_changes(before.parts, (tag, old_part, part) => {
    was = old_part else return true
    if was.condition is :faulty or part?.condition != :faulty { return true }
    fail_ids = after.verdicts.all_with_key(it => it.failed_in, (tag, was.round)).keys()
    fail_ids.all(id => before.retests.has(id) or after.retests.get(id)?.progress == :open)
  })
}

pub fn retests_have_cause(before: State, after: State) -> Bool {
  after.retests.all_changes(before.retests, (id, old_retest, new_retest) => {
    if old_retest is not none { return true }
    retest = new_retest else return true
    verdict = after.verdicts.get(id) else return false
    part = after.parts.get(verdict.tag) else return false
    is_true_cause = match retest.cause {
      :faulty => part.condition is :faulty and verdict.round == part.round
      :misfit => fits(before, verdict.tag, verdict.return_number)
        and not fits(after, verdict.tag, verdict.return_number)
    }

    verdict.grade is :failed
      and is_true_cause
      and retest.return_number == verdict.return_number
      and retest.tag == verdict.tag
      and retest.kind == verdict.kind
  })
}

pub fn retests_end_properly(before: State, after: State, actor: Actor) -> Bool {
  after.retests.all_changes(before.retests, (_, old_retest, new_retest) => {
    was = old_retest else return true
    retest = new_retest else return false
    if was.progress is not :open or retest != Retest { ..was, progress: retest.progress } {
      return false
    }

    match retest.progress {
      :open => true
      :waived(by, _) => actor.is_lead and by.user_id == actor.id
      :retested(id) => not before.verdicts.has(id)
        and after.verdicts.get(id) is some(verdict)
        and verdict.return_number == was.return_number
        and verdict.kind == was.kind
        and have_same_use(after, verdict.tag, was.tag)
    }
  })
}

pub fn sent_back_returns_are_open(before: State, after: State) -> Bool {
  after.retests.all_changes(before.retests, (_, _, new_retest) => {
    retest = new_retest else return true
    retest.progress is not :open or is_open(after, retest.return_number)
  })
    and after.returns.all_changes(before.returns, (number, _, _) => {
      is_open(after, number) or after.retests.count_by(it => it.open_for, number) == 0
    })
}

// ## The rack

// A return goes on the rack as it's released, and stays until it's reopened or scrapped.
pub fn failed_returns_are_racked(before: State, after: State) -> Bool {
  after.returns.all_changes(before.returns, (number, old_item, new_item) => {
    item = new_item else return true
    if item.released is none or item.disposal is :scrapped(_) { return true }
    if old_item is some(was) and was.released is not none { return item.disposal == was.disposal }
    outcome = verdicts.outcome(before, verdicts.of_return(before, number))
    (item.disposal is :on_rack) == (outcome is :failed)
  })
}

pub fn only_cleared_returns_are_scrapped(
  before: State,
  after: State,
  actor: Actor,
  now: Moment,
) -> Bool {
  after.returns.all_changes(before.returns, (number, old_item, item) => {
    if not after.is_scrapped(number) or before.is_scrapped(number) { return true }
    was = old_item else return false
    actor.is_lead
      and was.disposal is :on_rack
      and has_no_unconfirmed_fail(before, number)
      and item == Return { ..was, disposal: :scrapped(Stamp { user_id: actor.id, at: now }) }
  })
}

// Nor does it get a new verdict or retest. Other rules keep those that it has as they are.
pub fn scrapped_returns_are_fixed(before: State, after: State) -> Bool {
  after.returns.all_old_rows(before.returns, item => item.disposal is not :scrapped(_))
    and after.verdicts.all_new_values(
      before.verdicts,
      it => it.return_number,
      number => not after.is_scrapped(number),
    )
    and after.retests.all_new_values(
      before.retests,
      it => it.return_number,
      number => not after.is_scrapped(number),
    )
}
