// Handing a part back. A verdict can't be changed, so it's confirmed here first.
import widgets/dialog { Dialog }
import ../../share/labels { Grade }
import ../../src/bench { BookedPart, Job }
import ../../src/verdicts
import ./layout { Field }
import ./pieces { FormButtons }

// A loan that's about to end, as it was when the dialog opened. With no `grade`, the part goes back
// with no verdict.
pub data HandBack { job: Job, part: BookedPart, grade: Grade? }

pub view HandBackDialog(plan: HandBack, on.done: Text, on.close) {
  live part = plan.part
  live title = match plan.grade {
    some(grade) => "{plan.job.number} {grade.name} with {@part.tag}"
    none => "Hand back {@part.tag} with no verdict"
  }

  fn hand_back(note: labels.Note = "") {
    await Server.verdicts.hand_back(@part.tag, @part.id, plan.grade, note)
    await on.done(@part.tag)
  }

  <Dialog class="task" aria-label={@title} on.close={on.close()}>
    <hgroup>
      <h2 class.success={plan.grade == :passed} class.danger={plan.grade == :failed}>{@title}</h2>
      <p>
        if plan.grade is none {
          "Nothing will be recorded for {plan.job.number}."
        } else {
          "{plan.job.model}. This verdict is saved in your name, and can't be changed."
        }
      </p>
    </hgroup>
    <form key={@part.id} on.submit={await hand_back(form)}>
      if plan.grade is not none {
        <Field label="What you saw (optional)" name="note" autocomplete="off" autofocus/>
      }
      <FormButtons
        action_label={if plan.grade is none { "Hand back" } else { "Record and hand back" }}
        on.cancel={on.close()}
      />
    </form>
  </Dialog>
}
