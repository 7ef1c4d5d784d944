// Which parts need a lead's attention.
import locale
import ../../src/catalog { Listing }
import ./part_pieces { PartLink }

// A bench screen stays open for days, and a check falls due with no word from the server.
var now = Clock.now()

task keep_time {
  loop {
    await sleep(1m)
    @now = Clock.now()
  }
}

fn is_due(part: Listing, at: Moment) -> Bool { part.check_due is some(due) and due <= at }

// Returned goods do fail, but when most of them fail with one part, the part is a likelier cause.
fn is_suspicious(part: Listing) -> Bool {
  fail_count = part.standing.fail_count
  part.standing.condition is :good and fail_count >= 3 and fail_count * 2 > part.verdict_count
}

pub view HealthStats(parts: List<Listing>) {
  live due = parts.count(part => is_due(part, @now))
  live suspicious = parts.count(part => is_suspicious(part))

  <dl class="stats">
    <div>
      <dt>"Known good"</dt><dd>"{parts.count(part => part.standing.condition is :good)}"</dd>
    </div>
    <div><dt>"On loan"</dt><dd>"{parts.count(part => part.loan is not none)}"</dd></div>
    <div><dt>"Due for a check"</dt><dd class.warning={@due > 0}>"{@due}"</dd></div>
    <div><dt>"Failing often"</dt><dd class.danger={@suspicious > 0}>"{@suspicious}"</dd></div>
  </dl>
  for part in parts if is_suspicious(part) {
    <p class="alert danger">
      <span>
        <PartLink tag={part.tag}/>
        " has failed {part.standing.fail_count} of its {part.verdict_count} tests since it was checked. The fault may be its own."
      </span>
    </p>
  }
}

pub view FailRate(part: Listing) {
  if part.verdict_count == 0 {
    <span class="muted">"Not used"</span>
  } else {
    <span class={if is_suspicious(part) { "badge danger" } else { "number" }}>
      "{part.standing.fail_count} of {part.verdict_count}"
    </span>
  }
}

pub view NextCheck(part: Listing) {
  if part.check_due is some(due) {
    day = locale.moment_date(due, :month_and_day)
    if is_due(part, @now) { <span class="badge warning">"Due since {day}"</span> } else { "{day}" }
  } else {
    <OutOfUseBadge part={part}/>
  }
}

pub view OutOfUseBadge(part: Listing) {
  match part.standing.condition {
    :good => {}
    :faulty => <span class="badge danger">"Condemned"</span>
    :retired => <span class="badge">"Retired"</span>
  }
}
