// Where a lead confirms the returns that she's scrapping.
import widgets/dialog { Dialog }
import widgets/toasts
import ../../src/rack
import ./scans { FinalForm }

pub view ScrapDialog(numbers: List<Text>, on.done, on.close) {
  live count = numbers.size.with_noun("return", "returns")

  fn scrap() {
    message = "{numbers.size.with_noun("return is", "returns are")} scrapped."
    await Server.rack.scrap(numbers)
    toasts.show(message, kind: :success)
    await on.done()
  }

  <Dialog class="task" aria-label="Scrap {@count}?" on.close={on.close()}>
    <hgroup>
      <h2>"Scrap {@count}?"</h2>
      <p>"This is final. A scrapped return can't be reopened, tested or sent back."</p>
    </hgroup>
    <FinalForm
      class="scrapping"
      action_label="Scrap {@count}"
      is_destructive={true}
      has_fields={false}
      on.submit={await scrap()}
      on.cancel={on.close()}
    >
      // The focus starts here, so that Enter by itself doesn't confirm either.
      <p class="code suspects" tabindex="0" autofocus>{numbers.join(", ")}</p>
    </FinalForm>
  </Dialog>
}
