// The keyboard's shortcuts. A grader often has a part in one hand, so the whole round of finding,
// borrowing, grading and releasing works without the mouse.
import browser
import widgets/dialog { Dialog }
import widgets/shortcuts { Command, KeyCaps }

pub type BenchKey = search | next_part | previous_part | passed | failed | release

// Stet's toasts take F8 for as long as an Undo is showing.
pub const release_key = "F9"

// Verdicts and releases are on function keys, which take one finger and are in no word or barcode.
pub const bench_commands: List<Command<BenchKey>> = [
  Command { id: :search, label: "Start a new search", keys: "/" },
  Command { id: :next_part, label: "Go to the next part", keys: "j" },
  Command { id: :previous_part, label: "Go to the previous part", keys: "k" },
  Command { id: :passed, label: "Pass the first return, with its latest part", keys: "f2" },
  Command { id: :failed, label: "Fail the first return, with its latest part", keys: "f4" },
  Command {
    id: :release,
    label: "Go to the first return that's ready to release",
    keys: release_key.lower_ascii(),
  },
]

pub type AppKey = bench | returns | retests | scrap | parts | help

// The bench hears these keys too, so none may end with one of its own.
pub const app_commands: List<Command<AppKey>> = [
  Command { id: :bench, label: "Go to your bench", keys: "g b" },
  Command { id: :returns, label: "Go to all returns", keys: "g a" },
  Command { id: :retests, label: "Go to the retests", keys: "g t" },
  Command { id: :scrap, label: "Go to the scrap rack", keys: "g s" },
  Command { id: :parts, label: "Go to the catalog of parts", keys: "g c" },
  Command { id: :help, label: "Show these shortcuts", keys: "?" },
]

expect app_commands.all(it => not bench_commands.any(own => it.keys.ends_with(own.keys)))

// A scan ends with Enter, which would press whichever button was left with the focus. So typing
// moves the focus to the element around the buttons, which `around` selects.
pub fn deflect_typing(event: KeyEvent, around: Str) {
  if is_typed(event) { Window.focus_match("{around}:focus-within", 0) }
}

// The screen's keys don't work while the focus is among the toasts, so it goes to the Scrap
// screen's box if there is one, and otherwise to nothing. A handler on their list would also give
// that the focus whenever one was dismissed.
pub fn deflect_typing_from_toasts() {
  document.on_keydown(press => leave_toasts(press), capture: true)
}

fn leave_toasts(press: KeyboardEvent) {
  if not is_typed(KeyEvent { key: press.key, ctrl: press.ctrl_key, meta: press.meta_key }) {
    return
  }

  button = document.query_selector(".toasts :focus")?.as<HTMLElement>() else return
  button.blur()
  Window.focus_match("#scan", 0)
}

// For a dialog's form that a scan mustn't send. A typed note can't be told from a scan, so Enter
// works only on a button, and typing takes the focus off those.
pub fn send_only_by_button(event: KeyEvent) {
  deflect_typing(event, "dialog footer")
  if event.key == "Enter" and Window.find("button:focus", "").is_empty() { event.prevent_default() }
}

pub fn is_typed(event: KeyEvent) -> Bool {
  event.key.char_count() == 1 and event.key != " " and not event.ctrl and not event.meta
}

pub view HelpDialog(on.close) {
  <Dialog class="task" aria-label="Shortcuts" on.close={on.close()}>
    <hgroup>
      <h2>"Shortcuts"</h2>
      <p>
        "Type a model, and press "
        <KeyCaps keys="enter"/>
        " to go to its parts, and again to borrow one."
      </p>
    </hgroup>
    <h3>"On your bench"</h3>
    <shortcuts.Sheet commands={bench_commands}/>
    <h3>"Anywhere"</h3>
    <shortcuts.Sheet commands={app_commands}/>
    <p>"Just after a release, " <KeyCaps keys="f8"/> " goes to its Undo."</p>
    <footer><button on.click={on.close()}>"Close"</button></footer>
  </Dialog>
}
