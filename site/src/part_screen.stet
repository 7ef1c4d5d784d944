// One part: who has it, who is waiting, and its checks and verdicts.
import locale
import widgets/dialog
import widgets/relative_time { RelativeTime }
import ../../share/labels { Condition }
import ../../src/account
import ../../src/catalog { Holder, Listing }
import ../../src/history { Event }
import ../../src/lending
import ../../src/verdicts
import ./lending_pieces { ordinal }
import ./part_actions { PartAction, PartButtons, PartDialog }
import ./part_health { FailRate, NextCheck, OutOfUseBadge }
import ./part_pieces { KindLabel }
import ./return_pieces { ReturnLink }
import ./shell { Shell }
import ./timeline { Happening, VerdictHappening }

view PartScreen(tag: Text) at "/parts/{tag}" in Shell {
  live me = await Server.account.me()
  live record = await Server.history.of_part(tag)
  live part = @record.part

  <title>{@part.tag}</title>
  <header>
    <hgroup>
      <h1>"{@part.tag} " <OutOfUseBadge part={@part}/></h1><p>{@part.details.name}</p>
    </hgroup>
    if @me.is_lead { <div class="row"><LeadButtons part={@part}/></div> }
  </header>
  <dl class="facts">
    <div><dt>"Kind"</dt><dd><KindLabel part={@part}/></dd></div>
    <div><dt>"Shelf"</dt><dd>{@part.details.shelf}</dd></div>
    <div><dt>"Last good check"</dt><dd>{locale.moment_date(@part.checked_at)}</dd></div>
    <div><dt>"Next check"</dt><dd><NextCheck part={@part}/></dd></div>
    <div><dt>"Fails since check"</dt><dd><FailRate part={@part}/></dd></div>
    <div><dt>"Fits"</dt><dd>{@part.details.fits.join(", ")}</dd></div>
  </dl>
  <div class="columns">
    <section>
      <h2>"Checks and verdicts"</h2>
      if @record.events.is_empty() { <p class="muted">"It hasn't been used or checked yet."</p> }
      <ol class="timeline">
        for event in @record.events key event.id { <EventHappening event={event}/> }
      </ol>
      if @record.has_older {
        <p class="muted">"Older verdicts are on their returns' pages."</p>
      }
    </section>
    <section><Holders part={@part} is_lead={@me.is_lead}/></section>
  </div>
}

view LeadButtons(part: Listing) {
  var started: PartAction? = none

  <PartButtons part={part} on.start={@started = value}/>
  <PartDialog parts={[part]} started={edit @started}/>
}

table finding_words(finding: Condition) -> Str {
  :good    => "Checked and found good"
  :faulty  => "Condemned"
  :retired => "Retired"
}

view EventHappening(event: Event) {
  match event.what {
    :check(finding, note, by) => <Happening by={by} tone={:plain} note={note}>
      <strong>{finding_words(finding)}</strong>
    </Happening>
    :verdict(entry) => <VerdictHappening entry={entry}>
      <ReturnLink number={entry.return_number}/>" {entry.grade.name}"
    </VerdictHappening>
  }
}

view Holders(part: Listing, is_lead: Bool) {
  fn take_back(tag: Text, loan: Holder) {
    detail = "No verdict will be recorded, and {loan.return_number} can then be released. So only do this once the part is off that bench, or known to be lost."
    if await dialog.confirm(
      "Take {tag} back from {loan.grader}?",
      detail: detail,
      accept: "Take it back",
    ) {
      await Server.verdicts.hand_back(tag, loan.id, none, "")
    }
  }

  <h2>"Loan and queue"</h2>
  if part.loan is none and part.queue.is_empty() {
    <p class="muted">"Nobody has it, or is waiting for it."</p>
  }
  <ul class="list holders" tabindex="-1">
    if part.loan is some(loan) {
      <HolderRow holder={loan} position="Has it">
        if is_lead {
          <button class="small" on.click={await take_back(part.tag, loan)}>"Take back"</button>
        }
      </HolderRow>
    }
    for index, place in part.queue key place.id {
      <HolderRow holder={place} position={ordinal(index + 1)}>
        if is_lead or place.is_mine {
          <button
            class="small ghost"
            aria-label="Remove {place.return_number}"
            on.click={await Server.lending.leave_queue(part.tag, place.id)}
          >
            "Remove"
          </button>
        }
      </HolderRow>
    }
  </ul>
}

view HolderRow(holder: Holder, position: Str, children: view()) {
  <li>
    <span class="badge">{position}</span>
    <div>
      <p>"{holder.grader}, bench {holder.bench}"</p>
      <small>
        <ReturnLink number={holder.return_number}/>
        " · "
        <RelativeTime at={holder.since} is_past={true}/>
      </small>
    </div>
    children()
  </li>
}
