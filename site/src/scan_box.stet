// Where someone at the rack asks whether the return in their hand may be scrapped.
import icons { Icon }
import ../../share/labels { tidy_code }
import ../../src/returns { Summary }
import ./scans

data Scan { number: Text, at: Moment }

pub view ScanBox() {
  var typed = ""
  var last_scan: Scan? = none

  // The box is emptied, or the next scan would be added to this one.
  fn ask() {
    if @typed.is_blank() { return }
    @last_scan = Scan { number: tidy_code(@typed), at: Clock.now() }
    @typed = ""
  }

  <form class="input scan" data-never-store="" on.submit={ask()}>
    <Icon name={icons.scan_barcode}/>
    <input
      id={scans.screen_box}
      aria-label="Return number"
      placeholder="Scan, or type a number and Enter"
      autocomplete="off"
      autofocus
      value={edit @typed}
    />
  </form>
  <div class="answer" role="status">
    if @last_scan is some(scan) { <Answer number={scan.number} scanned_at={scan.at}/> }
  </div>
}

view Answer(number: Text, scanned_at: Moment) {
  live reply = Server.returns.find(number, scanned_at)

  match @reply {
    none => <p class="alert">"Looking up {number}…"</p>
    some(none) => <p class="alert danger">"Don't scrap {number}. There's no such return."</p>
    some(some(found)) => <p
      class="alert"
      class.success={found.status is :cleared}
      class.danger={found.status is not :cleared}
    >
      {answer_for(found)}
    </p>
  }
}

fn answer_for(found: Summary) -> Text {
  number = found.job.number
  reason: Text = match (found.status, found.job.outcome) {
    (:cleared, _) => return "{number} may be scrapped. It's on the rack and cleared."
    (:scrapped, _) => return "{number} has already been scrapped."
    (:quarantined, _) => "It's quarantined, and waits on {found.waits_on.join(", ")}."
    (:retest, _) => "It has been sent back for a retest."
    (_, :passed) => "It passed."
    (_, :untested) => "It has no verdict."
    (:released, :failed) => "It was released before there was a rack, so it isn't on it."
    (_, :failed) => "It failed, but hasn't been released."
  }

  "Don't scrap {number}. {reason}"
}
