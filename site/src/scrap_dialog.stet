// Where a lead confirms the returns that she's scrapping.
import widgets/dialog { Dialog }
import widgets/toasts
import ../../src/rack
import ./keys { deflect_typing }
import ./pieces { FormButtons }

pub view ScrapDialog(numbers: List<Text>, on.done, on.close) {
  live count = numbers.size.with_noun("return", "returns")

  fn scrap() {
    message = "{numbers.size.with_noun("return is", "returns are")} scrapped."
    await Server.rack.scrap(numbers)
    toasts.show(message, kind: :success)
    await on.done()
  }

  <Dialog class="task" aria-label="Scrap {@count}?" on.close={on.close()}>
    <hgroup>
      <h2>"Scrap {@count}?"</h2>
      <p>"This is final. A scrapped return can't be reopened, tested or sent back."</p>
    </hgroup>
    // The focus starts on the list, and typing takes it off the buttons, so that a scan can't
    // confirm.
    <form
      class="scrapping"
      tabindex="-1"
      on.keydown={deflect_typing(event, ".scrapping")}
      on.submit={await scrap()}
    >
      <p class="code suspects" tabindex="0" autofocus>{numbers.join(", ")}</p>
      <FormButtons action_label="Scrap {@count}" is_destructive={true} on.cancel={on.close()}/>
    </form>
  </Dialog>
}
