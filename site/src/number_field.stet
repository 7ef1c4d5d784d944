// The box for the number of a return that a part is asked for.
import browser
import ./layout { Field }

// A number that was filled in or refused stays selected. Otherwise the next scan would be added to
// it, and R-8R-12 would be accepted as a new return.
pub view NumberField(label: Str, ...Field) {
  // While she's typing, a click places the caret as usual.
  var is_typing = false

  fn select(box: HTMLInputElement) {
    @is_typing = false
    box.select()
  }

  fn keep_selected(box: HTMLInputElement) {
    if not box.value.is_empty() { select(box) }
    box.on_focus(_ => select(box))
    box.on_keydown(press => if press.key == "Enter" { select(box) })
    box.on_mouseup(click => if not @is_typing {
      click.prevent_default()
      select(box)
    })
  }

  <Field
    label={label}
    autocomplete="off"
    on.mount={keep_selected(element)}
    on.input={@is_typing = true}
    ...
  />
}
