// The first screen, where a grader finds a part, and sees the returns that they're working on.
import widgets/shortcuts
import widgets/toasts
import ../../share/labels { Grade }
import ../../src/account
import ../../src/bench { Workbench }
import ../../src/catalog
import ./borrow_dialog { BorrowDialog }
import ./finder { Finder, step_focus }
import ./hand_back_dialog { HandBack, HandBackDialog, Onward }
import ./job_card { JobCard, flaw }
import ./keys { BenchKey, bench_commands, release_key }
import ./lending_pieces { announce }
import ./part_pieces { EmptyCatalog }
import ./release_button { release_key_targets }
import ./scans { GuardedList }
import ./shell { Shell }

// `number` is a return that the next part is for, as when a retest's link is followed.
view BenchScreen(edit model: Text = "", edit number: Text = "") at "/" in Shell {
  live me = await Server.account.me()
  live parts = await Server.catalog.list()
  live workbench = await Server.bench.mine()
  var borrowing_tag: Text? = none
  var handing_back: HandBack? = none
  var listener = shortcuts.Listener()

  // A search for another model is for another return.
  live asked_for = @workbench.jobs.first_where(job => job.number == @number and job.model == @model)

  fn run(key: BenchKey) {
    match key {
      :search => {
        @model = ""
        Window.focus("model")
      }
      :next_part => step_focus(1)
      :previous_part => step_focus(-1)
      :passed => @handing_back = loan_in_use(@workbench, :passed)
      :failed => @handing_back = loan_in_use(@workbench, :failed)

      // A stray key mustn't release anything, so this leaves the press to Enter. If no return is
      // ready, the focus goes to their list, where Enter presses nothing.
      :release => {
        has_target = not Window.find(release_key_targets, "").is_empty()
        Window.focus_match(if has_target { release_key_targets } else { ".jobs > ul" }, 0)
      }
    }
  }

  // The listener wouldn't hear this key from a toast, and Enter would then press its Undo.
  task hear_release_key {
    loop {
      await Window.wait_for_key(release_key)
      run(:release)
    }
  }

  // The catalog comes afresh with the server's reply, so it has any change that a lead just made.
  fn put_away(tag: Text) {
    part = @parts.first_where(it => it.tag == tag) else panic("a part is never removed")
    is_good = part.standing.condition is :good
    place = if is_good { "on shelf {part.details.shelf}" } else { "with a lead" }
    toasts.show("Leave {tag} {place}.", kind: :success)
  }

  fn finish(plan: HandBack, onward: Onward?) {
    if onward is some(next) {
      toasts.show("{plan.title()}.", kind: :success)
      announce(next.placing, plan.part.tag, next.number)
    }

    if onward?.placing != :lent { put_away(plan.part.tag) }
    @handing_back = none
  }

  <title>"Bench"</title>
  <div on.keydown={if @listener.press(event, bench_commands) is some(key) { run(key) }}>
    <h1 class="sr-only">"Bench"</h1>
    if @parts.is_empty() {
      <EmptyCatalog is_lead={@me.is_lead}/>
    } else {
      <div class="bench">
        <Finder parts={@parts} search={edit @model} on.borrow={@borrowing_tag = value}/>
        <Jobs workbench={@workbench} on.hand_back={@handing_back = value}/>
      </div>
    }
  </div>
  if @parts.first_where(part => part.tag == @borrowing_tag) is some(part) {
    <BorrowDialog
      key={part.tag}
      part={part}
      search={@model}
      for_return={@asked_for?.number else ""}
      workbench={@workbench}
      on.close={(@borrowing_tag, @number) = (none, "")}
    />
  }
  if @handing_back is some(plan) {
    <HandBackDialog plan={plan} on.done={finish(plan, value)} on.close={@handing_back = none}/>
  }
}

// The first return that can be given a verdict, with the part for that which was lent to it last.
// Later ids sort higher.
fn loan_in_use(workbench: Workbench, grade: Grade) -> HandBack? {
  for job in workbench.jobs {
    part = job.loans.filter(it => flaw(it) is none).max_by(it => it.id) else continue
    return HandBack { job, part, grade }
  }

  none
}

view Jobs(workbench: Workbench, on.hand_back: HandBack) {
  live retest_count = workbench.jobs.count(job => not job.retests.is_empty())

  <aside class="jobs" aria-label="Your returns">
    <h2>
      "Your returns"
      if workbench.number is some(number) { <small>"Bench {number}"</small> }
    </h2>
    if @retest_count > 0 {
      <p class="alert warning" role="status">
        "{@retest_count.with_noun("return has", "returns have")} been sent back to you for a retest."
      </p>
    }
    if not workbench.to_rack.is_empty() {
      <p class="alert" role="status">
        "A lead released {workbench.to_rack.join(", ")} as failed. Put {if workbench.to_rack.size == 1 { "it" } else { "them" }} on the scrap rack, if you haven't yet."
      </p>
    }
    if workbench.jobs.is_empty() {
      <p class="empty">"Borrow a part against a return's number, and it will show here."</p>
    }
    <GuardedList>
      for job in workbench.jobs {
        <JobCard job={job} bench={workbench.number} on.hand_back={on.hand_back(value)}/>
      }
    </GuardedList>
  </aside>
}
