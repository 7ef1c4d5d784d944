// Where a lead edits a part, and decides on the fails of any model that she takes off it.
import editing { Draft }
import widgets/dialog { Dialog }
import ../../share/labels { Model }
import ../../share/models
import ../../src/catalog { Listing }
import ../../src/recalls
import ../../src/stock { Fate }
import ./details_fields { DetailsFields }
import ./form_buttons { FormButtons }
import ./return_pieces { SuspectList }

pub view EditPartDialog(part: Listing, on.close) {
  var draft = Draft.of(part.details)
  live removed = models.removed(part.details.fits, @draft.fits.filter_map(model => model.value()))

  <Dialog class="task" aria-label="Edit {part.tag}" on.close={on.close()}>
    <h2>"Edit {part.tag}"</h2>
    <form
      edits={edit @draft}
      key={part.tag}
      on.submit={
        await Server.stock.update(part.tag, form)
        await on.close()
      }
    >
      <DetailsFields details={edit @draft}/>
      if not part.queue.is_empty() {
        <p class="alert">"If you take a model off, its returns lose their places in the queue."</p>
      }
      if not @removed.is_empty() { <MisfitFields tag={part.tag} removed={@removed}/> }
      <FormButtons action_label="Save" on.cancel={on.close()}/>
    </form>
  </Dialog>
}

table fate_label(fate: Fate) -> Str {
  :sent_back     => "Send them back"
  :left_standing => "Let them stand"
}

view MisfitFields(tag: Text, removed: List<Model>) {
  live found = Server.recalls.misfits(tag, removed)
  live undecided = (@found else []).filter(it => not it.is_scrapped)
  live scrapped = (@found else []).filter(it => it.is_scrapped)

  if not @undecided.is_empty() {
    ids = @undecided.map(it => it.id)
    <p class="alert warning">
      "What you're taking off has {ids.size.with_noun("fail", "fails")} with {tag}. If it didn't fit, send them back for a retest. If you're only correcting a spelling, let them stand."
    </p>
    <SuspectList suspects={@undecided}/>
    for id in ids { <input type="hidden" name="shown" value={id}/> }

    // A choice is about the fails that were listed, so it's cleared when those change.
    <fieldset name="fate" class="findings" key={ids.join(" ")}>
      <legend>"What should become of these fails?"</legend>
      for fate in Fate.all {
        <label>
          <input type="radio" name="fate" value={fate} required data-never-store=""/>
          {fate_label(fate)}
        </label>
      }
    </fieldset>
  }
  if not @scrapped.is_empty() {
    <div class="field scrapped">
      <h3>"Already scrapped"</h3>
      <small class="muted">"These failed with {tag} too, but can't be sent back."</small>
      <SuspectList suspects={@scrapped}/>
    </div>
    for suspect in @scrapped {
      <input type="hidden" name="shown_as_scrapped" value={suspect.id}/>
    }
  }
}
