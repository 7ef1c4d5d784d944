// Handing a part back. A verdict can't be changed, so it's confirmed here first.
import widgets/dialog { Dialog }
import ../../share/labels { Code, Grade, Note, tidy_code }
import ../../src/bench { BookedPart, Job }
import ../../src/lending { Placing }
import ../../src/next_return
import ../../src/verdicts
import ./form_buttons { FormButtons }
import ./layout { Field }
import ./number_field { NumberField }

// A loan that's about to end, as it was when the dialog opened. With no `grade`, the part goes back
// with no verdict.
pub data HandBack { job: Job, part: BookedPart, grade: Grade? }

pub fn HandBack.title(self) -> Text {
  match @grade {
    some(grade) => "{@job.number} {grade.name} with {@part.tag}"
    none => "Hand back {@part.tag} with no verdict"
  }
}

// What came of asking for the part for the next return.
pub data Onward { number: Text, placing: Placing }

pub view HandBackDialog(plan: HandBack, on.done: Onward?, on.close) {
  live part = plan.part
  live title = plan.title()
  var has_next = false
  live action_label = match plan.grade {
    some(_) => if @has_next { "Record and go on" } else { "Record and hand back" }
    none => "Hand back"
  }

  fn hand_back(note: Note = "", next: Code? = none) {
    if plan.grade is some(grade) and next is some(number) {
      placing = await Server.next_return.carry_on(@part.tag, @part.id, grade, note, number)
      await on.done(Onward { number: tidy_code(number), placing })
    } else {
      await Server.verdicts.hand_back(@part.tag, @part.id, plan.grade, note)
      await on.done(none)
    }
  }

  <Dialog class="task" aria-label={@title} on.close={on.close()}>
    <hgroup>
      <h2 class.success={plan.grade == :passed} class.danger={plan.grade == :failed}>{@title}</h2>
      <p>
        if plan.grade is none {
          "Nothing will be recorded for {plan.job.number}."
        } else {
          "{plan.job.model}. This verdict is saved in your name, and can't be changed."
        }
      </p>
    </hgroup>
    <form key={@part.id} on.submit={await hand_back(form)}>
      if plan.grade is not none {
        <Field label="What you saw (optional)" name="note" autocomplete="off" autofocus/>
        <div class="field">
          <NumberField
            label="Next return"
            name="next"
            placeholder="Optional. Scan or type it"
            aria-describedby="next-model"
            on.input={@has_next = not value.is_blank()}
          />
          <small id="next-model" class="muted">
            "The next return is taken to be the same model, {plan.job.model}."
          </small>
        </div>
      }
      <FormButtons action_label={@action_label} on.cancel={on.close()}/>
    </form>
  </Dialog>
}
