// The buttons with which a lead checks or edits a part, and the dialogs that they open.
import ../../src/catalog { Listing }
import ./check_dialog { CheckDialog }
import ./edit_part_dialog { EditPartDialog }

pub type Deed = checking | editing
pub data PartAction { tag: Text, deed: Deed }

pub view PartButtons(part: Listing, on.start: PartAction) {
  if part.standing.condition is not :faulty {
    <button
      class="small"
      aria-label="Check {part.tag}"
      on.click={on.start(PartAction { tag: part.tag, deed: :checking })}
    >
      "Check"
    </button>
  }
  <button
    class="small ghost"
    aria-label="Edit {part.tag}"
    on.click={on.start(PartAction { tag: part.tag, deed: :editing })}
  >
    "Edit"
  </button>
}

// This is drawn apart from the buttons, since a table's row can leave the page while its dialog
// is open.
pub view PartDialog(parts: [Listing], edit started: PartAction?) {
  if @started is some(started) and parts.first_where(it => it.tag == started.tag) is some(part) {
    match started.deed {
      :checking => <CheckDialog part={part} on.close={@started = none}/>
      :editing => <EditPartDialog part={part} on.close={@started = none}/>
    }
  }
}
