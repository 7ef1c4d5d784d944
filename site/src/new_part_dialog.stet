// Where a lead adds a part to the catalog.
import editing { Draft }
import widgets/combobox { Combobox }
import widgets/dialog { Dialog }
import widgets/toasts
import ../../share/labels { Kind, Use }
import ../../share/models
import ../../src/catalog
import ../../src/stock { NewPart }
import ./details_fields { DetailsFields }
import ./form_buttons { FormButtons }
import ./layout { Field }

pub view NewPartDialog(on.close) {
  var draft = Draft<NewPart>.blank()

  <Dialog class="task" aria-label="Add a part" on.close={on.close()}>
    <h2>"Add a part"</h2>
    <form
      edits={edit @draft}
      key={1}
      on.submit={
        tag = await Server.stock.add(form)
        toasts.show("{tag} is in the catalog.", kind: :success)
        await on.close()
      }
    >
      <div class="pair">
        <Field label="Tag" value={edit @draft.tag} placeholder="CH-09" required autofocus/>
        <label>
          "Kind"
          <select value={edit @draft.kind} on.change={@draft.use.set(none)}>
            for kind in Kind.all { <option value={kind}>{kind.label}</option> }
          </select>
        </label>
      </div>
      if @draft.kind.value() is some(kind) and kind.has_uses {
        <UseField kind={kind} use={edit @draft.use}/>
      }
      <DetailsFields details={edit @draft.details}/>
      <FormButtons action_label="Add to the catalog" on.cancel={on.close()}/>
    </form>
  </Dialog>
}

// This offers the uses that the kind already has, each in one spelling.
view UseField(kind: Kind, edit use: Draft<Use?>) {
  live parts = Server.catalog.list()
  live named = (@parts else []).filter(part => part.kind == kind).filter_map(part => part.use)
  live known = Map.of(@named.reversed(), it => (models.key(it), it)).values().sorted()
  live offered = @known.filter(it => models.key(it).contains(models.key(@use.text())))

  <div class="field">
    <label for="use">"Use"</label>
    <Combobox
      id="use"
      form-part={edit @use}
      placeholder="Such as Switch dock"
      no_options=""
      text={@use.text()}
      options={@offered[..min(@offered.size, 100)]}
      on.input={editing.enter(edit @use, value)}
      on.pick={editing.enter(edit @use, value)}
    >
      view row(option) { {option} }
    </Combobox>
    <small class="muted">
      "Parts with the same use stand in for each other. It can't be changed."
    </small>
  </div>
}
