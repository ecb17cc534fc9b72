@import "stet/look";

/* High-visibility orange on concrete. Green, amber and red are kept for the three verdicts. */
@palette { color: #ea6a0a; gray: warm; buttons: ink }

:root {
  --radius: 6px;
  --stripes: repeating-linear-gradient(-45deg, #f58220 0 .6rem, #26221e .6rem 1.2rem);
}

.shell > header .brand svg { background: #f58220; color: #26221e }
.account { display: flex; align-items: center; gap: .5rem; color: inherit; text-decoration: none }
.short-form { max-width: 30rem }
.with-figures { align-items: end; justify-content: space-between; gap: 1rem 2.5rem }
.with-figures .stats { display: flex; gap: 1.75rem; white-space: nowrap }
.with-figures .stats > div { padding: 0; border: 0 }
.stacked { display: grid; gap: .1rem }
.with-aside { display: grid; gap: 2rem 2.5rem; align-items: start }
@media (min-width: 60rem) { .with-aside { grid-template-columns: minmax(0, 1fr) 16rem } }
section > header { display: flex; flex-wrap: wrap; align-items: start; justify-content: space-between; gap: .5rem 1rem }
.back { display: inline-flex; align-items: center; gap: .35rem; width: fit-content; color: var(--muted-foreground); text-decoration: none }
.back + header { margin-top: .5rem }
.briefing { max-width: 46rem; white-space: pre-line }
h1, h2, h3, .briefing { overflow-wrap: anywhere }

/* Features and verdicts */
.tag { display: inline-block; padding: .1rem .5rem; border: 1px solid var(--border); border-radius: 4px; background: var(--muted); font-weight: 500; overflow-wrap: anywhere }
.tag.absent { border: 1px dashed var(--input); background: none }
.tags { display: inline-flex; flex-wrap: wrap; gap: .3rem }
.verdict-accept { --ink: var(--success); --fill: var(--success-soft) }
.verdict-sort { --ink: var(--warning); --fill: var(--warning-soft) }
.verdict-refuse { --ink: var(--destructive); --fill: var(--destructive-soft) }
.verdict { display: inline-flex; align-items: center; gap: .3rem; padding: .15rem .6rem .15rem .45rem; border-radius: 1rem; background: var(--fill); color: var(--ink); font-weight: 600; white-space: nowrap }
.choices { display: flex; flex-wrap: wrap; gap: .4rem }
.choice { display: inline-flex; align-items: center; gap: .4rem; margin: 0; padding: .4rem .7rem; border: 1px solid var(--border); border-radius: var(--radius); cursor: pointer }
.choice:has(:checked) { border-color: var(--ink, var(--foreground)); background: var(--fill, var(--muted)); color: var(--ink, inherit) }
.load-buttons { display: inline-flex; gap: .15rem }
.load-buttons button { margin: 0 }
.load-name { font-weight: 600; overflow-wrap: anywhere }
.disagreement { display: flex; align-items: center; gap: .35rem; color: var(--warning) }

/* Writing a checklist */
.workbench { display: grid; gap: 2rem 2.5rem; align-items: start }
@media (min-width: 60rem) { .workbench { grid-template-columns: minmax(0, 1fr) 24rem } }
.workbench { padding-bottom: .75rem }
.alert + .workbench { margin-top: 2rem }
#result, #editor { scroll-margin-block: 5rem }
.editor ul:not(:has(li)) { display: none }
.editor { display: grid; gap: .5rem; outline: 0 }
/* A lifted rule is drawn where it isn't yet. So a press on Run or Save only puts it back. */
.editor.moving ~ .row { pointer-events: none }
.rule-fields { display: grid; grid-template-columns: auto 3.4rem minmax(0, 1fr) auto auto; align-items: center; gap: .5rem; flex: 1; min-width: 0 }
.rule-fields select { width: 6.2rem; border-color: var(--ink); background-color: var(--fill); color: var(--ink); font-weight: 600 }
.rule-number { display: inline-grid; place-items: center; flex: none; width: 1.5rem; height: 1.5rem; border-radius: 4px; background: var(--foreground); color: var(--background); font-size: .85em; font-weight: 700 }
.rule-if { color: var(--muted-foreground); white-space: nowrap }
.rule-hint { grid-column: 3 / -1; display: flex; align-items: center; gap: .35rem; margin: 0; color: var(--warning) }
.feature-key { display: flex; flex-wrap: wrap; align-items: baseline; gap: .3rem .6rem; max-width: none; margin: 0 0 .25rem }
@media (max-width: 40rem) {
  .rule-fields { grid-template-columns: auto minmax(0, 1fr) auto; gap: .35rem .5rem; padding-bottom: .35rem }
  .rule-conditions { grid-area: 2 / 1 / auto / -1 }
  .rule-fields select { grid-area: 3 / 1 / auto / -1; width: 100% }
  .rule-hint { grid-column: 1 / -1 }
}
/* The mark takes no room. It comes as the field is left, and would move a button from under a press. */
.rule-conditions { position: relative }
.rule-conditions:has(.unfinished) .multi-select { border-color: var(--warning) }
.unfinished { position: absolute; top: -.45rem; inset-inline-end: .5rem; padding-inline: .35rem; border-radius: 4px; background: var(--warning); color: var(--background); font-size: .75rem; font-weight: 600; line-height: 1rem; white-space: nowrap; pointer-events: none }
/* Each feature is offered beside its opposite. */
.rule-conditions [role=listbox]:has([role=option]) { display: grid; grid-template-columns: 1fr 1fr }
.add-rule { padding-block: .6rem; border: 1px dashed var(--input) }
.fallback { max-width: none; display: flex; align-items: center; justify-content: space-between; margin: 0; padding: .6rem .75rem; border-radius: var(--radius); background: var(--muted); color: var(--muted-foreground) }

/* The result of a run, drawn as a weighbridge ticket */
.ticket { display: block; overflow: hidden; border: 1px solid var(--border); border-radius: var(--radius); background: var(--card); outline: 0 }
.ticket-body { display: grid; margin: 0; gap: .65rem; padding: 1.1rem 1.25rem 1.25rem }
.ticket-body > * { margin: 0 }
.ticket h2 { font-size: 1.3rem }
.ticket blockquote { padding: .1rem 0 .1rem .75rem; border-inline-start: 3px solid var(--ring); color: inherit; overflow-wrap: anywhere }
.verdicts { display: grid; grid-template-columns: 1fr 1fr; gap: 1rem; padding-top: .75rem; border-top: 1px dashed var(--input) }
.verdicts > div { display: grid; gap: .25rem; align-content: start }
.verdicts dd { margin: 0 }

/* The results have too many columns for one line of headings. */
.results th button { height: auto; text-align: inherit }
.results th, .results th * { white-space: normal }

/* Versions */
.history-panes { display: grid; gap: 1rem 2rem; align-items: start }
.history [role=tablist] { max-height: 30rem; overflow: auto }
.history [role=tab] { justify-content: space-between; text-align: start; gap: .75rem; flex: none }
.history [role=tabpanel] { display: grid; gap: 1.25rem; justify-items: start; padding: 0 }
.version-detail { display: grid; gap: 1.5rem 2.5rem; align-items: start; width: 100% }
@media (min-width: 48rem) { .history-panes { grid-template-columns: 15rem minmax(0, 1fr) } }
@media (min-width: 72rem) { .version-detail { grid-template-columns: minmax(0, 1fr) 24rem } }
.all-mistakes, .gaps { width: 100% }

/* Signing in */
.welcome { display: grid; grid-template-columns: repeat(auto-fit, minmax(min(20rem, 100%), 1fr)); gap: 2rem 4rem; align-items: center; align-content: center; min-height: 100dvh; max-width: 62rem; margin-inline: auto; padding: 1.5rem }
.welcome h1 { font-size: 2.5rem; line-height: 1.1 }
.welcome > :first-child p { font-size: 1.1rem }
.sign-in { width: 100%; max-width: 24rem; margin-inline: auto }
/* A modal dialog doesn't inherit its visibility. A notice is drawn above the sign-in, and may name a load. */
.signed-out, .signed-out dialog, .sign-in-again #notices, .sign-in-again ~ #notices { visibility: hidden }
.sign-in-again { width: 26rem; border: 0; background: none; box-shadow: none }
.sign-in-again[open] { display: grid; gap: 1rem }
.sign-in-again > .row { order: -1 }
.sign-in-again::backdrop { background: var(--background) }
