// The small views of a return, and of its retests, that several screens draw.
import ../../share/labels { Outcome }
import ../../src/bench { Job }
import ../../src/recalls { RetestEntry, Stage, Suspect }
import ../../src/returns { Status }

pub view ReturnLink(number: Str, ...a) {
  <a href="/returns/{number}" ...><span class="code">{number}</span></a>
}

pub table status_label(status: Status) -> Str {
  :retest      => "Sent back"
  :testing     => "Testing"
  :waiting     => "Waiting for a part"
  :on_bench    => "Ready to release"
  :released    => "Released"
  :quarantined => "Quarantined"
  :cleared     => "Cleared"
  :scrapped    => "Scrapped"
}

view OutcomeBadge(outcome: Outcome) {
  match outcome {
    :untested => <span class="badge">"No verdict"</span>
    :passed => <span class="badge success">"Passed"</span>
    :failed => <span class="badge danger">"Failed"</span>
  }
}

// A return's outcome isn't shown while it waits for a retest.
pub view JobBadge(job: Job) {
  if job.retests.is_empty() {
    <OutcomeBadge outcome={job.outcome}/>
  } else {
    <span class="badge warning">"Retest"</span>
  }
}

pub view SuspectList(suspects: List<Suspect>) {
  <ul class="list suspects">
    for suspect in suspects {
      <li>
        <div><span class="code">{suspect.number}</span>" {suspect.model}"</div>
        if suspect.is_released and not suspect.is_scrapped {
          <span class="badge warning">"Released"</span>
        }
        <span class="muted">{suspect.grader}</span>
      </li>
    }
  </ul>
}

pub table stage_label(stage: Stage) -> Str {
  :open   => "To retest"
  :passed => "Passed"
  :failed => "Failed again"
  :waived => "Waived"
}

pub view RetestStage(retest: RetestEntry) {
  live stage = retest.stage

  <span>
    <span
      class="badge"
      class.warning={@stage is :open}
      class.success={@stage is :passed}
      class.danger={@stage is :failed}
    >
      {stage_label(@stage)}
    </span>
    <span class="muted">
      if @stage is :open and retest.use is some(use) { " with another {use}." }
      if @stage is :open and retest.was_released { " Fetch it back" } else { " {retest.ending}" }
    </span>
  </span>
}
