// One return on a grader's bench, with the parts that it has and those that it's waiting for.
import icons { Icon }
import widgets/relative_time { RelativeTime }
import ../../share/labels { Bench, Grade }
import ../../src/bench { BookedPart, OpenRetest, Job, Wait }
import ../../src/lending
import ./hand_back_dialog { HandBack }
import ./lending_pieces { announce, ordinal }
import ./part_pieces { kind_words }
import ./release_button { ReleaseButton, obstacle }
import ./return_pieces { JobBadge, ReturnLink }

pub view JobCard(job: Job, bench: Bench?, on.hand_back: HandBack) {
  <li class="job card" tabindex="-1">
    <header>
      <h3><ReturnLink number={job.number}/> " " <small>{job.model}</small></h3>
      <JobBadge job={job}/>
    </header>
    for retest in job.retests { <RetestLine retest={retest} job={job}/> }
    for part in job.loans {
      <LoanLine part={part} on.finish={on.hand_back(HandBack { job, part, grade: value })}/>
    }
    for wait in job.waits key wait.part.id {
      <WaitLine wait={wait} number={job.number} bench={bench}/>
    }
    <footer>
      <a class="more" href={search_for(job)} aria-label="Find another part for {job.number}">
        <Icon name={icons.plus}/>"Part"
      </a>
      <small>{obstacle(job) else ""}</small>
      <ReleaseButton job={job}/>
    </footer>
  </li>
}

fn search_for(job: Job) -> Href { "/?model={job.model}&number={job.number}" }

view RetestLine(retest: OpenRetest, job: Job) {
  live needed = retest.use else Text(retest.kind.name)

  <div class="line retest">
    <p>
      if retest.cause is :faulty {
        "Failed with faulty " <span class="code">{retest.tag}</span>
      } else {
        "Failed with " <span class="code">{retest.tag}</span> ", which didn't fit"
      }
      if retest.was_released { <small>"It was released. Fetch it back."</small> }
      if not retest.was_released or retest.use is not none {
        <small>"Test it with another {@needed}."</small>
      }
    </p>
    <a class="button small" href={search_for(job)} aria-label="Find a {@needed} for {job.number}">
      "Find one"
    </a>
  </div>
}

// Why the server would refuse a verdict with a part that's on loan, if it would.
pub fn flaw(part: BookedPart) -> Text? {
  if part.condition is not :good { return "Found faulty" }
  if part.fits { none } else { "No longer fits" }
}

view LoanLine(part: BookedPart, on.finish: Grade?) {
  <div class="line">
    <p>
      <span class="code">{part.tag}</span>
      " {kind_words(part.kind, part.use)}"
      <small>
        if flaw(part) is some(words) {
          <span class="danger">"{words}. Hand it back."</span>
        } else {
          <RelativeTime at={part.since} is_past={true}/>
        }
      </small>
    </p>
    if flaw(part) is none {
      <button class="small pass" aria-label="Pass with {part.tag}" on.click={on.finish(:passed)}>
        "Pass"
      </button>
      <button class="small fail" aria-label="Fail with {part.tag}" on.click={on.finish(:failed)}>
        "Fail"
      </button>
    }
    <button
      class="small ghost icon"
      aria-label="Hand back {part.tag} with no verdict"
      data-tip="Hand back with no verdict"
      on.click={on.finish(none)}
    >
      <Icon name={icons.undo_2}/>
    </button>
  </div>
}

view WaitLine(wait: Wait, number: Str, bench: Bench?) {
  live part = wait.part

  <div class="line" class.held={wait.is_held}>
    <p>
      <span class="code">{@part.tag}</span>
      " {kind_words(@part.kind, @part.use)}"
      <small>
        if @part.condition is not :good {
          <span class="danger">"Now {@part.condition.name}. Use another."</span>
        } else if wait.is_held {
          "Your turn, on shelf {@part.shelf}"
        } else {
          "{ordinal(wait.place)} in line"
        }
      </small>
    </p>
    if wait.is_held and bench is some(here) {
      <button
        class="small primary"
        aria-label="Pick up {@part.tag} for {number}"
        on.click={
          tag = @part.tag
          announce(await Server.lending.borrow(tag, number, none, here), tag, number)
        }
      >
        "Pick up"
      </button>
    }
    <button
      class="small ghost"
      aria-label="Stop waiting for {@part.tag} for {number}"
      on.click={await Server.lending.leave_queue(@part.tag, @part.id)}
    >
      "Leave"
    </button>
  </div>
}
