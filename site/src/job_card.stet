// One return on a grader's bench, with the parts that it has and those that it's waiting for.
import widgets/relative_time { RelativeTime }
import ../../share/labels { Bench }
import ../../src/bench { BookedPart, Job, Wait }
import ../../src/lending
import ./borrow_dialog { announce }
import ./pieces { ordinal }

pub view JobCard(job: Job, bench: Bench?) {
  <li class="job card" tabindex="-1">
    <header>
      <h3><span class="code">{job.number}</span> <small>{job.model}</small></h3>
    </header>
    for part in job.loans { <LoanLine part={part}/> }
    for wait in job.waits key wait.part.id {
      <WaitLine wait={wait} number={job.number} bench={bench}/>
    }
  </li>
}

view LoanLine(part: BookedPart) {
  <div class="line">
    <p>
      <span class="code">{part.tag}</span>
      " {part.kind.name}"
      <small>"Borrowed " <RelativeTime at={part.since} is_past={true}/></small>
    </p>
  </div>
}

view WaitLine(wait: Wait, number: Str, bench: Bench?) {
  live part = wait.part

  <div class="line" class.ready={wait.is_ready}>
    <p>
      <span class="code">{@part.tag}</span>
      " {@part.kind.name}"
      <small>
        if wait.is_ready {
          "Your turn, on shelf {@part.shelf}"
        } else {
          "{ordinal(wait.place)} in line"
        }
      </small>
    </p>
    if wait.is_ready and bench is some(here) {
      <button
        class="small primary"
        aria-label="Pick up {@part.tag}"
        on.click={
          tag = @part.tag
          announce(await Server.lending.borrow(tag, number, none, here), tag, number)
        }
      >
        "Pick up"
      </button>
    }
    <button
      class="small ghost"
      aria-label="Stop waiting for {@part.tag} for {number}"
      on.click={await Server.lending.leave_queue(@part.tag, @part.id)}
    >
      "Leave"
    </button>
  </div>
}
