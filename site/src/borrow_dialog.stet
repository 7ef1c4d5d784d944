// Borrowing a part, or joining its queue.
import ../../share/labels { Bench, Code, Model, tidy_code }
import ../../share/models
import ../../src/bench { Workbench }
import ../../src/catalog { Listing }
import ../../src/lending
import ./form_buttons { FormButtons }
import ./layout { Field }
import ./lending_pieces { Offer, announce, offer, ordinal }
import ./number_field { NumberField }
import ./scans { ScanDialog, keep_typing }

const number_box = "borrowed-for"

// The return whose turn it is, if that's one of the viewer's.
fn held_for(part: Listing) -> Text? {
  if offer(part) is :held { part.queue.first()?.return_number } else { none }
}

// A return that's waiting already has a model, which may not be the one in the search.
fn suggested_model(part: Listing, search: Str) -> Model? {
  if held_for(part) is none { models.named(part.details.fits, search) } else { none }
}

// `search` is what the grader typed to find the part, and `for_return` the return that it's for, if
// that's known.
pub view BorrowDialog(part: Listing, search: Str, for_return: Str, workbench: Workbench, on.close) {
  // These are vars so that they're filled in once, and don't follow other people's changes.
  var typed_number: Text = held_for(part) else for_return
  var chosen_model: Text = suggested_model(part, search) else ""
  var typed_bench = workbench.number.map(it => "{it}") else ""

  // Her choice stays in the list even if a lead takes it off the part.
  live fits = part.details.fits.map(it => Text(it))
  live choices = if @chosen_model == "" or @fits.has(@chosen_model) {
    @fits
  } else {
    @fits + [@chosen_model]
  }

  live prospect = if held_for(part) is some(first) and first != tidy_code(@typed_number) {
    Offer.taken
  } else {
    offer(part)
  }

  fn borrow(number: Code, model: Model?, bench: Bench) {
    Window.focus(number_box)  // If it's refused, another scan may come next.
    placing = await Server.lending.borrow(part.tag, number, model, bench)
    announce(placing, part.tag, tidy_code(number))
    await on.close()
  }

  <ScanDialog box={number_box} class="task" aria-label="Borrow {part.tag}" on.close={on.close()}>
    <hgroup>
      <h2>"Borrow {part.tag}"</h2>
      <p>"{part.details.name}, kept on shelf {part.details.shelf}"</p>
    </hgroup>
    // allow(unchecked-edit): the fields only suggest a return and a bench.
    <form key={part.tag} data-never-store="" on.submit={await borrow(form)}>
      <NumberField
        label="Return number"
        id={number_box}
        name="number"
        value={edit @typed_number}
        placeholder="Scan or type it"
        required
        autofocus
      />
      <div class="pair">
        <label>
          "Its model"
          <select name="model" value={edit @chosen_model}>
            <option value="">"Choose…"</option>
            for fit in @choices { <option value={fit}>{fit}</option> }
          </select>
        </label>
        <Field
          label="Your bench"
          name="bench"
          value={edit @typed_bench}
          inputmode="numeric"
          required
          on.keydown={keep_typing(event)}
        />
      </div>
      if @prospect is :taken {
        <p class="alert warning">
          "It's taken, so you'll be {ordinal(part.queue.size + 1)} in line."
        </p>
      }
      <FormButtons action_label={@prospect.action_label} on.cancel={on.close()}/>
    </form>
  </ScanDialog>
}
