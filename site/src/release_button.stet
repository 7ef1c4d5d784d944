// Releasing a return takes one press, and can be undone.
import calls
import widgets/toasts
import ../../src/bench { Job }
import ../../src/release { Releasing }

// The buttons that the release key goes to. One whose release is still being sent is passed over.
pub const release_key_targets = "button.key-target:not([aria-busy=true])"

pub view ReleaseButton(job: Job) {
  live decision = calls.deciding_on(Releasing {
    number: job.number,
    opened_at: job.opened_at,
    outcome: job.outcome,
  })

  <button
    class="small"
    class.key-target={is_key_target(job)}
    aria-label="Release {job.number}"
    disabled={obstacle(job) is not none}
    on.click={
      (number, is_failed) = (job.number, job.outcome is :failed)
      await Server.release.release(@decision.seen)
      offer_undo(number, is_failed)
    }
  >
    "Release"
  </button>
}

// Why the server would refuse to release it, if it would.
pub fn obstacle(job: Job) -> Text? {
  if job.loans.is_empty() { return job.retests.first().map(_ => "Retest it first.") }
  "Hand back {job.loans.map(part => part.tag).join(" and ")} first."
}

// The server would also release one that's untested or in a queue, but only its button does that.
fn is_key_target(job: Job) -> Bool {
  obstacle(job) is none and job.outcome is not :untested and job.waits.is_empty()
}

// This is outside the view, which goes from the screen along with the return.
action offer_undo(number: Text, is_failed: Bool) {
  overlap if running

  next_step = if is_failed { " Put it on the scrap rack." } else { "" }
  if await toasts.show_with_button("{number} is released.{next_step}", "Undo", kind: :success) {
    await Server.release.reopen(number)
  }
}
