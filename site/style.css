@import "stet/look";

/* Blue is for actions, which leaves green, amber and red to mean pass, retest and fail. */
@palette { color: #1d5bbf; gray: cool }

:root { --spacing: 3.5px; --radius: 6px }

/* The frame */
.me { display: flex; align-items: center; gap: .5rem; color: inherit; text-decoration: none; line-height: 1.15 }
.me small { display: block; color: var(--muted-foreground); text-transform: capitalize }
.shell nav .badge { background: var(--warning); color: var(--background); font-weight: 600 }
.list > li { align-items: center; column-gap: .75rem }
.short-form { max-width: 28rem }
section { border-top: 1px solid var(--border) }

/* Signing in */
.doorway { max-width: 28rem; padding-top: 12vh }
.doorway > hgroup { text-align: center }
.wordmark { display: flex; justify-content: center; align-items: center; gap: .5rem; color: var(--primary-text); font-size: 1.9rem; font-weight: 700 }
.sign-in { width: 100%; max-width: 24rem; margin-inline: auto }
.sign-in h1, .doorway h1 { font-size: 1.25rem }
.signed-out { visibility: hidden }
.sign-in-again { width: 26rem; border: 0; background: none; box-shadow: none }
.sign-in-again[open] { display: grid; gap: 1rem }
.sign-in-again > .row { order: -1 }
.sign-in-again::backdrop { background: var(--background) }

/* Tables and labels */
.code { font-family: ui-monospace, "DejaVu Sans Mono", monospace; font-size: .92em; font-weight: 600; white-space: nowrap }
a:has(> .code):not(:hover) { text-decoration: none }
.kind { display: flex; align-items: center; gap: .35rem }
.kind svg { flex: none; color: var(--muted-foreground) }
.kind small { display: block; max-width: 12rem; color: var(--muted-foreground); white-space: normal; overflow-wrap: anywhere }
td small { display: block; color: var(--muted-foreground) }
.actions { display: flex; justify-content: end; gap: .3rem }
.stats { margin-block: .5rem 1.25rem }

/* Dialogs */
dialog.task { width: 30rem }
dialog.task form > :is(p, ul) { margin: 0 }
dialog.task footer { outline: 0 }
.pair { display: grid; grid-template-columns: 1fr 1fr; gap: .75rem; align-items: start }
.field { display: grid; gap: .3rem; overflow-wrap: anywhere }
.findings { display: flex; flex-wrap: wrap; gap: .5rem }
.findings label { flex: auto; padding: .6rem .7rem; border: 1px solid var(--border); border-radius: var(--radius); cursor: pointer }
.findings label:has(:checked) { border-color: var(--primary); background: var(--selected) }
.suspects { max-height: 14rem; overflow: auto }
.scrapped :is(h3, ul) { margin: 0; font-size: inherit }

/* Finding a part */
.bench { display: grid; grid-template-columns: minmax(0, 1fr) 21rem; gap: 1.5rem; align-items: start }
.finder { display: grid; gap: .4rem; min-width: 0; align-content: start }
.finder > p { margin: 0 }
.finder .input { height: 2.75rem }
.finder .input input { font-size: 1.1rem }
.finder td { padding-block: .25rem; line-height: 1.3 }
.finder td.waiting { max-width: 9rem; white-space: normal }
.finder tbody tr:focus-within { --row-background: var(--selected) }
.offer-free { background: var(--selected); color: var(--primary-text); font-weight: 600 }
.offer-held { background: var(--primary); color: var(--primary-foreground) }

/* On a narrow screen the whole catalog would bury a grader's returns, so it waits for a search. */
@media (width < 64rem) {
  .bench { grid-template-columns: minmax(0, 1fr); gap: .75rem }
  .finder.idle > :not(.input, p) { display: none }
}

/* A grader's returns */
.jobs, .jobs > ul { display: grid; gap: .6rem; padding: 0; list-style: none; outline: 0 }
.jobs :is(h2, h3, p, ul, li) { margin: 0 }
.jobs > h2 { display: flex; justify-content: space-between; align-items: center; min-height: 2.75rem }
.job { display: grid; gap: .4rem; padding: .6rem .7rem }
.job small, .jobs > h2 small { color: var(--muted-foreground); font-size: .8rem; font-weight: 400 }
.job > :is(header, footer) { display: flex; justify-content: space-between; align-items: center; gap: .5rem; margin: 0 }
.job h3 { min-width: 0; font-size: 1rem; overflow-wrap: anywhere }
.job > footer small { flex: 1; text-align: end }
.more { display: flex; align-items: center; gap: .15rem; font-size: .8rem; text-decoration: none }
.line { display: flex; align-items: center; gap: .3rem; padding: .4rem .5rem; border-radius: var(--radius); background: var(--muted) }
.line > p { flex: 1; min-width: 0; line-height: 1.3; overflow-wrap: anywhere }
.line small { display: block }
.line.retest { background: var(--warning-soft) }
.line.retest .button { background: var(--card) }
.line.held { background: var(--selected) }
.line .pass { background: var(--success); color: var(--background) }
.line .fail { background: var(--destructive); color: var(--background) }

/* One return or part */
h1 .badge { vertical-align: middle; letter-spacing: 0 }
.facts { display: flex; flex-wrap: wrap; gap: .75rem 3rem }
.facts dt { color: var(--muted-foreground); font-size: .85rem }
.facts dd { margin: 0; font-weight: 500 }
.holders .badge { min-width: 3.25rem; justify-content: center }
.timeline { display: grid; gap: 0; padding: 0; list-style: none }
.happening { --dot: var(--input); position: relative; display: grid; gap: .15rem; margin: 0 0 0 .4rem; padding: 0 0 1rem 1.2rem; border-left: 2px solid var(--border); overflow-wrap: anywhere }
.happening:last-child { border-color: transparent }
.happening::before { content: ""; position: absolute; top: .25rem; left: -7px; width: 12px; height: 12px; border-radius: 50%; background: var(--dot); box-shadow: 0 0 0 4px var(--background) }
.happening.good { --dot: var(--success-mark) }
.happening.bad { --dot: var(--destructive) }
.happening small { color: var(--muted-foreground) }
.happening p { margin: 0 }
.happening .retest { width: fit-content; margin-block: .3rem; padding: .35rem .6rem; border: 1px solid var(--border); border-radius: var(--radius); background: var(--card) }

/* The scrap rack */
.scrap :is(h2, p) { margin: 0; max-width: none }
.scrap h2 { line-height: 1.6rem }
.scan { height: 2.75rem }
.scan input, .answer .alert { font-size: 1.1rem }
.answer { min-height: 3.25rem; overflow-wrap: anywhere }
.pick { display: flex; align-items: center; gap: .6rem }
.scrapping { outline: 0 }
.scrapping .code { white-space: normal }
.rack-and-parts { display: grid; grid-template-columns: minmax(0, 1fr) 23rem; gap: 1.5rem; align-items: start }

@media (width < 64rem) {
  .rack-and-parts { grid-template-columns: minmax(0, 1fr) }
}
