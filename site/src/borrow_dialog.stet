// Borrowing a part, or joining its queue.
import widgets/dialog { Dialog }
import widgets/toasts
import ../../share/labels { Bench, Code, Model, tidy_code }
import ../../share/models
import ../../src/bench { Workbench }
import ../../src/catalog { Listing }
import ../../src/lending { Placing }
import ./layout { Field }
import ./pieces { FormButtons, ordinal }

// What asking for a part would come to, as far as this screen knows.
pub table Offer | verb: Str | action_label: Str {
  free          | "Borrow"  | "Borrow"
  held          | "Pick up" | "Borrow"
  taken         | "Queue"   | "Join the queue"
}

pub fn offer(part: Listing) -> Offer {
  if part.loan is not none { return :taken }
  next = part.queue.first() else return :free
  if next.is_mine { :held } else { :taken }
}

// `search` is what the grader typed to find the part, and `for_return` the return that it's for, if
// that's known.
pub view BorrowDialog(part: Listing, search: Str, for_return: Str, workbench: Workbench, on.close) {
  live held_for = if offer(part) is :held { part.queue.first()?.return_number } else { none }

  // A return that's waiting already has a model, which may not be the one in the search.
  live suggested_model = if @held_for is none {
    models.named(part.details.fits, search)
  } else {
    none
  }

  fn borrow(number: Code, model: Model?, bench: Bench) {
    placing = await Server.lending.borrow(part.tag, number, model, bench)
    announce(placing, part.tag, tidy_code(number))
    await on.close()
  }

  <Dialog class="task" aria-label="Borrow {part.tag}" on.close={on.close()}>
    <hgroup>
      <h2>"Borrow {part.tag}"</h2>
      <p>"{part.details.name}, kept on shelf {part.details.shelf}"</p>
    </hgroup>
    // allow(unchecked-edit): the fields only suggest a return and a bench.
    <form key={part.tag} data-never-store="" on.submit={await borrow(form)}>
      <Field
        label="Return number"
        name="number"
        value={@held_for else for_return}
        placeholder="Scan or type it"
        autocomplete="off"
        required
        autofocus
      />
      <div class="pair">
        <label>
          "Its model"
          <select name="model" value={@suggested_model.map(it => Text(it)) else ""}>
            <option value="">"Choose…"</option>
            for fit in part.details.fits { <option value={fit}>{fit}</option> }
          </select>
        </label>
        <Field
          label="Your bench"
          name="bench"
          value={workbench.number.map(it => "{it}") else ""}
          inputmode="numeric"
          required
        />
      </div>
      if offer(part) is :taken {
        <p class="alert warning">
          "It's taken, so you'll be {ordinal(part.queue.size + 1)} in line."
        </p>
      }
      <FormButtons action_label={offer(part).action_label} on.cancel={on.close()}/>
    </form>
  </Dialog>
}

// Someone else may have asked a moment earlier, so this goes by the server's answer.
pub fn announce(placing: Placing, tag: Str, number: Str) {
  match placing {
    :lent => toasts.show("{tag} is yours for {number}.", kind: :success)
    :queued(place) => toasts.show("{tag} is taken. {number} is {ordinal(place)} in line for it.")
  }
}
