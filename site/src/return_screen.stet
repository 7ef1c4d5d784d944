// One return, with every verdict that it has had.
import calls
import locale
import router
import widgets/dialog { Dialog }
import ../../src/account
import ../../src/people
import ../../src/release { Filing }
import ../../src/returns { Step, Story }
import ./form_buttons { FormButtons }
import ./part_pieces { PartLink, PartLinks, kind_words }
import ./release_button { ReleaseButton, obstacle }
import ./return_pieces { JobBadge, status_label }
import ./scans { GuardedRow }
import ./shell { Shell }
import ./timeline { Happening, VerdictHappening }

view ReturnScreen(number: Text) at "/returns/{number}" in Shell {
  live me = await Server.account.me()
  live story = await Server.returns.story(number)
  live job = @story.summary.job

  <title>{@job.number}</title>
  <header>
    <hgroup><h1>"{@job.number} " <JobBadge job={@job}/></h1><p>{@job.model}</p></hgroup>
    if @story.may_manage and @story.scrapped is none {
      <Actions story={@story} is_lead={@me.is_lead}/>
    }
  </header>
  if obstacle(@job) is some(reason) {
    <p class="alert warning">"It can't be released yet. {reason}"</p>
  }
  <dl class="facts">
    <div><dt>"Status"</dt><dd>{status_label(@story.summary.status)}</dd></div>
    <div><dt>"Grader"</dt><dd>{@story.summary.grader}</dd></div>
    <div><dt>"Opened"</dt><dd>{locale.date_time(@job.opened_at)}</dd></div>
    if not @job.waits.is_empty() {
      <div><dt>"Waiting for"</dt><dd>{@job.waits.map(wait => wait.part.tag).join(", ")}</dd></div>
    }
    if not @story.summary.waits_on.is_empty() {
      <div><dt>"Waits on a check of"</dt><dd><PartLinks tags={@story.summary.waits_on}/></dd></div>
    }
  </dl>
  <section>
    <h2>"Verdicts"</h2>
    if @story.steps.is_empty() { <p class="muted">"None has been recorded."</p> }
    <ol class="timeline">
      for step in @story.steps key step.entry.id { <StepHappening step={step}/> }
      if @story.released is some(by) {
        <Happening by={by} tone={:plain}><strong>"Released"</strong></Happening>
      }
      if @story.scrapped is some(by) {
        <Happening by={by} tone={:plain}><strong>"Scrapped"</strong></Happening>
      }
    </ol>
  </section>
}

view StepHappening(step: Step) {
  live entry = step.entry

  <VerdictHappening entry={@entry}>
    <strong>
      if @entry.grade is :passed { "Passed" } else { "Failed" }
    </strong>
    " with {kind_words(@entry.kind, @entry.use)} "
    <PartLink tag={@entry.tag}/>
    if not step.counts { " " <span class="badge">"Superseded"</span> }
  </VerdictHappening>
}

view Actions(story: Story, is_lead: Bool) {
  live job = story.summary.job
  live decision = calls.deciding_on(story.filing)
  var is_moving = false

  fn discard(number: Text) {
    detail = "Do this if its number or model was mistyped. It has no verdicts to lose."
    if await dialog.confirm(
      "Discard {number}?",
      detail: detail,
      accept: "Discard",
      is_destructive: true,
    ) {
      await Server.release.discard(@decision.seen)
      router.replace("/returns")
    }
  }

  <GuardedRow>
    if story.released is not none {
      <button class="small" on.click={await Server.release.reopen(@job.number)}>"Reopen"</button>
    } else {
      if story.steps.is_empty() and @job.loans.is_empty() {
        <button class="small ghost" on.click={await discard(@job.number)}>"Discard…"</button>
      }
      if is_lead {
        <button class="small ghost" on.click={@is_moving = true}>"Move to another grader"</button>
      }
      <ReleaseButton job={@job}/>
    }
  </GuardedRow>
  if @is_moving {
    <MoveDialog filing={story.filing} on.close={@is_moving = false}/>
  }
}

view MoveDialog(filing: Filing, on.close) {
  live number = filing.number
  live decision = calls.deciding_on(filing)
  live everyone = Server.people.list()

  <Dialog class="task" aria-label="Move {@number}" on.close={on.close()}>
    <hgroup>
      <h2>"Move {@number}"</h2>
      <p>"Its retests go with it, and it gives up its places in any queues."</p>
    </hgroup>
    <form
      key={@number}
      on.submit={
        await Server.release.reassign(@decision.seen, form)
        await on.close()
      }
    >
      <label>
        "New grader"
        <select name="grader_id" required autofocus>
          <option value="">"Choose…"</option>
          for person in @everyone else [] if not person.is_disabled and not person.is_invited {
            <option value={person.id}>{person.name}</option>
          }
        </select>
      </label>
      <FormButtons action_label="Move it" on.cancel={on.close()}/>
    </form>
  </Dialog>
}
