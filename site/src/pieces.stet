// Small views that several screens draw.
import icons { Icon }
import ../../share/labels { Kind, Outcome }
import ../../src/bench { Job }
import ../../src/catalog { Listing }
import ../../src/recalls { Suspect }

pub view ReturnLink(number: Str, ...a) {
  <a href="/returns/{number}" ...><span class="code">{number}</span></a>
}

pub view PartLink(tag: Str) { <a href="/parts/{tag}"><span class="code">{tag}</span></a> }

pub view PartLinks(tags: List<Text>) {
  for index, tag in tags key tag {
    if index > 0 { ", " }
    <PartLink tag={tag}/>
  }
}

pub view KindLabel(part: Listing) {
  <span class="kind">
    match part.kind {
      :charger => <Icon name={icons.plug}/>
      :battery => <Icon name={icons.battery_full}/>
      :remote => <Icon name={icons.radio_receiver}/>
      :cable => <Icon name={icons.cable}/>
      :accessory => <Icon name={icons.puzzle}/>
    }
    <span>
      {part.kind.label}
      if part.use is some(use) { " " <small>{use}</small> }
    </span>
  </span>
}

// The same, for the middle of a line.
pub fn kind_words(kind: Kind, use: Text?) -> Text {
  if use is some(named) { "{kind.name} ({named})" } else { kind.name }
}

pub view OutcomeBadge(outcome: Outcome) {
  match outcome {
    :untested => <span class="badge">"No verdict"</span>
    :passed => <span class="badge success">"Passed"</span>
    :failed => <span class="badge danger">"Failed"</span>
  }
}

// An outcome that's in doubt isn't shown.
pub view JobBadge(job: Job) {
  if job.doubts.is_empty() {
    <OutcomeBadge outcome={job.outcome}/>
  } else {
    <span class="badge warning">"Retest"</span>
  }
}

pub view Whereabouts(part: Listing) {
  <div class="where">
    if part.loan is some(loan) {
      <span class="status primary">"Bench {loan.bench}"</span>
      <small>"{loan.grader} · {loan.return_number}"</small>
    } else if part.standing.condition is not :good {
      <span class="muted">"Out of use"</span>
    } else if part.queue.first() is some(next) {
      <span class="status warning">"Shelf {part.details.shelf}"</span>
      <small>"Held for {next.grader}"</small>
    } else {
      <span class="status success">"Shelf {part.details.shelf}"</span>
    }
  </div>
}

pub view SuspectList(suspects: List<Suspect>) {
  <ul class="list suspects">
    for suspect in suspects {
      <li>
        <div><span class="code">{suspect.number}</span>" {suspect.model}"</div>
        if suspect.is_released and not suspect.is_scrapped {
          <span class="badge warning">"Released"</span>
        }
        <span class="muted">{suspect.grader}</span>
      </li>
    }
  </ul>
}

// A dialog's buttons. They go inside its form. `scans.FinalForm` needs the tabindex, to move the
// focus off them and onto the footer.
pub view FormButtons(action_label: Str, is_destructive: Bool = false, on.cancel, ...footer) {
  <footer tabindex="-1" ...>
    <button class={if is_destructive { "danger" } else { "primary" }}>
      {action_label}
    </button>
    <button type="button" on.click={on.cancel()}>"Cancel"</button>
  </footer>
}

pub fn ordinal(n: Int) -> Text {
  if n % 100 is 11..=13 { return "{n}th" }
  match n % 10 {
    1 => "{n}st"
    2 => "{n}nd"
    3 => "{n}rd"
    else => "{n}th"
  }
}

expect [1, 2, 3, 4, 11, 21, 112].map(n => ordinal(n)).join(" ") == "1st 2nd 3rd 4th 11th 21st 112th"
