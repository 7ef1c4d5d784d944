// Where a lead records what they found when they checked a part.
import calls
import locale
import widgets/dialog { Dialog }
import widgets/toasts
import ../../share/labels { Condition, Note }
import ../../src/catalog { Listing }
import ../../src/checks
import ../../src/rack
import ../../src/recalls { Suspect }
import ./layout { Field }
import ./return_pieces { SuspectList }
import ./scans { FinalForm }

table choice_label(finding: Condition) -> Str {
  :good    => "Works"
  :faulty  => "Faulty"
  :retired => "Lost or not needed"
}

table button_label(finding: Condition?) -> Str {
  some(:faulty)  => "Condemn"
  some(:retired) => "Retire"
  else           => "Record the check"
}

pub view CheckDialog(part: Listing, on.close) {
  live decision = calls.deciding_on(part.standing)
  var chosen: Condition? = none

  fn record(finding: Condition, note: Note) {
    await Server.checks.record(@decision.seen, finding, note)
    toasts.show("{part.tag} is marked as {finding.name}.", kind: :success)
    await on.close()
  }

  <Dialog class="task" aria-label="Check {part.tag}" on.close={on.close()}>
    <hgroup><h2>"Check {part.tag}"</h2><p>{part.details.name}</p></hgroup>
    // allow(unchecked-edit): the fields start blank, and add a new check.
    <FinalForm
      key={part.tag}
      data-never-store=""
      action_label={button_label(@chosen)}
      is_destructive={@chosen == :faulty}
      on.submit={await record(form)}
      on.cancel={on.close()}
    >
      <fieldset name="finding" class="findings">
        <legend>"What did you find?"</legend>
        for finding in Condition.all {
          <label>
            <input
              type="radio"
              name="finding"
              value={finding}
              required
              on.change={@chosen = finding}
            />
            {choice_label(finding)}
          </label>
        }
      </fieldset>
      if part.loan is some(loan) and @chosen != :faulty {
        <p class="alert warning">
          "{loan.grader} has it at bench {loan.bench}. Until it's back, it can only be condemned."
        </p>
      } else if @chosen is some(finding) {
        <Consequence part={part} finding={finding}/>
      }
      if @chosen != :faulty { <RackStakes tag={part.tag} chosen={@chosen}/> }
      <Field label="Note (optional)" name="note" autocomplete="off"/>
    </FinalForm>
  </Dialog>
}

view Consequence(part: Listing, finding: Condition) {
  // This leaves out the fails that were sent back when their model was taken off.
  live found = Server.recalls.preview(part.tag)

  match finding {
    :good => if @found is some(suspects) and not suspects.is_empty() {
      <p class="alert">
        "This confirms the {suspects.size.with_noun("fail", "fails")} recorded with it since its last good check."
      </p>
    }
    :faulty => if @found is some(suspects) { <TracePreview part={part} suspects={suspects}/> }
    :retired => <p class="alert">"It won't be lent until it passes a check. Its verdicts stand."</p>
  }
}

// Until the lead has chosen a finding, this says what either would mean for the scrap rack.
view RackStakes(tag: Text, chosen: Condition?) {
  live found = Server.rack.stakes(tag)

  if @found is some(stakes) {
    <p class="stakes">
      if chosen != :retired {
        "A good check clears {stakes.would_clear.with_noun("return", "returns")} on the scrap rack. "
      }
      if chosen != :good {
        "If it's retired, {stakes.waiting.with_noun("return stays", "returns stay")} quarantined."
      }
    </p>
  }
}

view TracePreview(part: Listing, suspects: List<Suspect>) {
  count = Set.of(suspects.map(it => it.number)).size

  <p class="alert danger">
    "{part.tag} will never be lent again. "
    if count == 0 and part.standing.fail_count > 0 {
      "Its fails since its last good check have already been sent back."
    } else if count == 0 {
      "Nothing has failed with it since its last good check."
    } else {
      "This sends back {count.with_noun("return", "returns")} that failed with it since its good check on {locale.moment_date(part.checked_at, :month_and_day)}."
    }
  </p>
  <SuspectList suspects={suspects}/>
}
