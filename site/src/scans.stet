// What a scan may do. A scanner types a number and then Enter, wherever the focus happens to be, so
// left alone it sends the open form or presses the button that was last used.
//
// To add                                   Use
// a dialog that a scan mustn't confirm     FinalForm
// a dialog that asks for a scan            ScanDialog, with a NumberField
// buttons that a scan mustn't press        GuardedRow or GuardedList
// a screen that answers scans              a box whose id is `screen_box`, and `scanning_screens`
//
// Any other form is sent by a scan's Enter. `dialog.confirm` has no guard either, but it starts
// with the focus on Cancel.
import browser
import router
import widgets/dialog { Dialog }
import ./form_buttons { FormButtons }

fn is_typed(event: KeyEvent) -> Bool {
  event.key.char_count() == 1 and event.key != " " and not event.ctrl and not event.meta
}

// ## Keeping a scan off buttons

// Typing moves the focus to the outermost `.guarded` element around it, where Enter presses
// nothing. That element needs a tabindex to take the focus, so only the views below have the class.
fn deflect_typing(event: KeyEvent) {
  if is_typed(event) { Window.focus_match(".guarded:focus-within", 0) }
}

pub view GuardedRow(children: view()) {
  <div class="row guarded" tabindex="-1" on.keydown={deflect_typing(event)}>children()</div>
}

pub view GuardedList(children: view()) {
  <ul class="guarded" tabindex="-1" on.keydown={deflect_typing(event)}>children()</ul>
}

// A dialog's form and its buttons, for something that can't be taken back. A typed note can't be
// told from a scan, so Enter works only on a button, and typing takes the focus off those. If there
// are no fields to type in, it takes the focus off the rest of the form too.
pub view FinalForm(
  action_label: Str,
  is_destructive: Bool,
  has_fields: Bool = true,
  on.cancel,
  children: view(),
  ...form,
) {
  fn guard(event: KeyEvent) {
    deflect_typing(event)
    is_stray_enter = event.key == "Enter" and Window.find("button:focus", "").is_empty()
    if is_stray_enter { event.prevent_default() }
  }

  <form
    class.guarded={not has_fields}
    tabindex={if not has_fields { "-1" }}
    on.keydown={guard(event)}
    ...
  >
    children()
    <FormButtons
      class="guarded"
      action_label={action_label}
      is_destructive={is_destructive}
      on.cancel={on.cancel()}
    />
  </form>
}

// ## Sending a scan to a box

// Typing anywhere in this dialog goes to the box whose id is `box`.
pub view ScanDialog(box: Str, on.close, children: view(), ...Dialog) {
  <Dialog on.keydown={if is_typed(event) { Window.focus(box) }} on.close={on.close()} ...>
    children()
  </Dialog>
}

// The key handler for any other field of a ScanDialog that has to be typed in.
pub fn keep_typing(event: KeyEvent) { event.stop_propagation() }

// The id of the box on a screen that answers scans.
pub const screen_box = "scan"

// Those screens, by the first part of their address. This goes by the address and not by the box,
// so that a scan runs no shortcut while the screen is still loading.
const scanning_screens: List<Text> = ["scrap"]

// On those screens, this sends typing to the box, and returns true to keep it from the shortcuts.
// They would take the G from GR-1, and the answer would be about R-1. No number has a "?", so that
// still opens their list.
pub fn send_to_screen_box(event: KeyEvent) -> Bool {
  if not is_typed(event) or event.key == "?" { return false }
  if not scanning_screens.has(router.segments().first() else "") { return false }
  if not event.in_text_field { Window.focus(screen_box) }
  true
}

// ## Keeping a scan off Undo

// The layout calls this once. The screen's keys don't work while the focus is among the toasts, so
// typing sends it to the screen's box if there is one, and otherwise to nothing. A handler on their
// list would also give that the focus whenever one was dismissed.
pub fn guard_toasts() {
  document.on_keydown(press => leave_toasts(press), capture: true)
}

fn leave_toasts(press: KeyboardEvent) {
  if not is_typed(KeyEvent { key: press.key, ctrl: press.ctrl_key, meta: press.meta_key }) {
    return
  }

  button = document.query_selector(".toasts :focus")?.as<HTMLElement>() else return
  button.blur()
  Window.focus_match("#{screen_box}", 0)
}
