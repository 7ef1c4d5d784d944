// A list of what has happened to a return or a part.
import locale
import ../../src/history { Signature, VerdictEntry }
import ./return_pieces { RetestStage }

pub type Tone = plain | good | bad

pub view Happening(by: Signature, tone: Tone, note: Str = "", children: view()) {
  <li class="happening" class.good={tone is :good} class.bad={tone is :bad}>
    <div class="what">children()</div>
    if not note.is_blank() { <q>{note}</q> }
    <small>"{by.name} · {locale.date_time(by.at)}"</small>
  </li>
}

// `children` says what it was a verdict on, or what with.
pub view VerdictHappening(entry: VerdictEntry, children: view()) {
  <Happening
    by={entry.by}
    tone={if entry.grade is :passed { :good } else { :bad }}
    note={entry.note}
  >
    <p>children()</p>
    if entry.retest is some(retest) {
      finding = if retest.cause is :faulty { "faulty" } else { "not to fit" }
      <p class="retest">
        "{entry.tag} was found {finding} on {locale.moment_date(retest.raised_at, :month_and_day)}. "
        <RetestStage retest={retest}/>
      </p>
    }
  </Happening>
}
