// The list of shortcuts.
import widgets/dialog { Dialog }
import widgets/shortcuts { KeyCaps }
import ./keys { all_bench_commands, app_commands }

pub view HelpDialog(on.close) {
  <Dialog class="task" aria-label="Shortcuts" on.close={on.close()}>
    <hgroup>
      <h2>"Shortcuts"</h2>
      <p>
        "Type a model, and press "
        <KeyCaps keys="enter"/>
        " to go to its parts, and again to borrow one."
      </p>
    </hgroup>
    <h3>"On your bench"</h3>
    <shortcuts.Sheet commands={all_bench_commands}/>
    <h3>"Anywhere"</h3>
    <shortcuts.Sheet commands={app_commands}/>
    <p>"Just after a release, " <KeyCaps keys="f8"/> " goes to its Undo."</p>
    <footer><button on.click={on.close()}>"Close"</button></footer>
  </Dialog>
}
