@import "stet/look";

/* Blue is for actions, which leaves green, amber and red to mean pass, retest and fail. */
@palette { color: #1d5bbf; gray: cool }

:root { --spacing: 3.5px; --radius: 6px }

/* The frame */
.me { display: flex; align-items: center; gap: .5rem; color: inherit; text-decoration: none; line-height: 1.15 }
.me small { display: block; color: var(--muted-foreground); text-transform: capitalize }
.short-form { max-width: 28rem }

/* Signing in */
.doorway { max-width: 28rem; padding-top: 12vh }
.doorway > hgroup { text-align: center }
.wordmark { display: flex; justify-content: center; align-items: center; gap: .5rem; color: var(--primary-text); font-size: 1.9rem; font-weight: 700 }

.sign-in { width: 100%; max-width: 24rem; margin-inline: auto }
.signed-out { visibility: hidden }
.sign-in-again { width: 26rem; border: 0; background: none; box-shadow: none }
.sign-in-again[open] { display: grid; gap: 1rem }
.sign-in-again > .row { order: -1 }
.sign-in-again::backdrop { background: var(--background) }
fieldset[name=code] { display: contents }

/* Tables and labels */
.code { font-family: ui-monospace, "DejaVu Sans Mono", monospace; font-size: .92em; font-weight: 600; white-space: nowrap }
.kind { display: inline-flex; align-items: center; gap: .35rem }
.kind svg { color: var(--muted-foreground) }

/* Dialogs */
dialog.task { width: 30rem }
.pair { display: grid; grid-template-columns: 1fr 1fr; gap: .75rem; align-items: start }
.field { display: grid; gap: .3rem }

/* The bench */
.bench { display: grid; grid-template-columns: minmax(0, 1fr) 22rem; gap: 1.5rem; align-items: start }
@media (width < 64rem) { .bench { grid-template-columns: minmax(0, 1fr) } }
.finder { display: grid; gap: .6rem; min-width: 0; align-content: start }
.finder .input { height: 2.75rem }
.finder .input input { font-size: 1.1rem }
.finder td, .finder th { padding-block: .3rem }
td small { display: block; color: var(--muted-foreground) }

/* A grader's returns */
.jobs, .jobs > ul { display: grid; gap: .6rem; margin: 0; padding: 0; list-style: none; outline: 0 }
.jobs > h2 { display: flex; justify-content: space-between; align-items: center; min-height: 2.75rem }
.job { display: grid; gap: .5rem; padding: .7rem .8rem }
.job small, .jobs > h2 small { color: var(--muted-foreground); font-size: .85rem; font-weight: 400 }
.job > header { display: flex; justify-content: space-between; align-items: start; gap: .5rem }
.job > footer { display: flex; justify-content: space-between; align-items: center; gap: .5rem }
.job h3 { min-width: 0; font-size: 1rem; overflow-wrap: anywhere }
.job h3 small { display: block }
.line { display: flex; align-items: center; gap: .3rem; padding: .4rem .5rem; border-radius: var(--radius); background: var(--muted) }
.line > p { flex: 1; min-width: 0 }
.line small { display: block }
.line.doubt { background: var(--warning-soft) }
.line.ready { background: var(--selected) }
.line .pass { color: var(--success) }
.line .fail { color: var(--destructive) }
.findings { display: flex; flex-wrap: wrap; gap: .5rem }
.findings label { flex: auto; padding: .6rem .7rem; border: 1px solid var(--border); border-radius: var(--radius); cursor: pointer }
.findings label:has(:checked) { border-color: var(--primary); background: var(--selected) }

/* Parts */
.actions { display: flex; justify-content: end; gap: .3rem }
.suspects { max-height: 14rem; overflow: auto }

/* One return or part */
h1 .badge { vertical-align: middle }
.facts { display: flex; flex-wrap: wrap; gap: .75rem 3rem }
.facts dt { color: var(--muted-foreground); font-size: .85rem }
.facts dd { margin: 0; font-weight: 500 }
.timeline { display: grid; gap: 0; margin: 0; padding: 0; list-style: none }
.happening { --dot: var(--input); position: relative; display: grid; gap: .15rem; margin: 0 0 0 .4rem; padding: 0 0 1rem 1.2rem; border-left: 2px solid var(--border); overflow-wrap: anywhere }
.happening:last-child { border-color: transparent }
.happening::before { content: ""; position: absolute; top: .25rem; left: -7px; width: 12px; height: 12px; border-radius: 50%; background: var(--dot); box-shadow: 0 0 0 4px var(--background) }
.happening.good { --dot: var(--success-mark) }
.happening.bad { --dot: var(--destructive) }
.happening small { color: var(--muted-foreground) }
.recall { width: fit-content; margin-block: .3rem; padding: .35rem .6rem; border: 1px solid var(--border); border-radius: var(--radius); background: var(--card) }
