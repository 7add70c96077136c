@import "stet/look";

/* Blue-black ink on warm paper, with the headings of a printed exam. */
@palette { color: #2b4a8b; gray: warm }

:root { --font-heading: "Iowan Old Style", "Palatino Linotype", Charter, Georgia, serif }

dialog.roomy { width: 38rem }
.short-form { max-width: 30rem }
.cards { display: grid; grid-template-columns: repeat(auto-fill, minmax(min(20rem, 100%), 1fr)); gap: 1rem; padding: 0; list-style: none }
.cards > li { position: relative; margin: 0; overflow-wrap: anywhere }
.cards > li:hover { border-color: var(--primary) }
.cards h2 a { color: inherit; text-decoration: none }
.cards h2 a::after { content: ""; position: absolute; inset: 0 }
.stack.tight { gap: .5rem }
.stack.roomy { gap: 1.5rem }
.row-buttons { display: inline-flex; gap: .4rem; align-items: center }
.fitted { width: auto }
.letters { font-family: ui-monospace, Menlo, Consolas, monospace; letter-spacing: .06em }
.with-aside { display: grid; grid-template-columns: minmax(0, 1fr); gap: 1.5rem; align-items: start }

@media (width >= 60rem) {
  .with-aside { grid-template-columns: minmax(0, 1fr) 22rem }
  .with-aside.aside-first { grid-template-columns: 22rem minmax(0, 1fr); gap: 2rem }
}

/* Choices are drawn as the bubbles of an answer sheet. */
.bubbles { display: inline-flex; gap: .3rem; align-items: center; vertical-align: middle }
.bubble { position: relative; display: inline-flex; flex: none; justify-content: center; align-items: center; gap: 0; width: 1.75rem; height: 1.75rem; min-height: 0; border: 1.5px solid var(--input); border-radius: 50%; color: var(--muted-foreground); font-size: .8rem; font-weight: 600 }
.bubbles.dropped { background: linear-gradient(var(--destructive) 0 0) center / 100% 2px no-repeat }
.bubble input { position: absolute; inset: 0; width: 100%; height: 100%; margin: 0; opacity: 0; cursor: pointer }
.bubble:has(:focus-visible) { outline: 2px solid var(--ring); outline-offset: 2px }
.bubble.accepted, .bubble:has(:checked) { border-color: var(--primary); background: var(--primary); color: var(--primary-foreground) }

/* Setting up */
.question-fields, .grade-fields { display: flex; gap: .5rem .75rem; align-items: center }
.question-fields { flex-wrap: wrap }
.question-fields > strong { width: 1.75rem; text-align: end }
.question-fields > .topic, .grade-fields > :first-child { flex: 1 1 9rem; min-width: 0 }
.pasted { min-height: 10rem; max-height: 40dvh; white-space: pre; letter-spacing: 0 }
.topic > input, .grade-fields > :first-child > input, .pasted { width: 100% }
.amount { flex: none; width: 6.75rem }

/* Questions */
.subject { min-width: 12rem; gap: .25rem .5rem }
.doubt { display: flex; margin-top: .2rem; gap: .3rem; align-items: center }
tr:has(.doubt) { --row-background: color-mix(in oklab, var(--warning) 9%, var(--background)) }
.bar { display: block; height: .35rem; border-radius: 1rem; background: var(--muted) }
.bar > span { display: block; height: 100%; border-radius: inherit; background: var(--input); transition: width .25s }
.shares { display: grid; grid-template-columns: repeat(4, auto); gap: .4rem 1.25rem; justify-content: start }
.share { display: grid; grid-template-columns: auto 3.25rem; gap: .1rem .5rem; justify-content: start; align-items: center; font-size: .8rem }
.share > .bubble { grid-row: span 2 }
.share:has(.accepted) .bar > span { background: var(--primary) }
.changes > [aria-pressed=true] { border-color: var(--primary); background: var(--primary); color: var(--primary-foreground) }
.trial { display: grid; align-content: center; min-height: 4.5rem; padding: .75rem 1rem; border-radius: var(--radius); background: var(--muted) }
.trial ul { margin: 0; padding: 0; list-style: none }

/* The preview */
.draft { padding: .75rem; border: 1px dashed var(--input); border-radius: var(--radius); overflow-wrap: anywhere }
.draft > label { display: flex; gap: .5rem; align-items: center }
.draft:has(:checked) { border: 1px solid var(--primary); background: color-mix(in oklab, var(--primary) 5%, var(--card)) }
.before { --fill: color-mix(in oklab, var(--input) 55%, var(--background)) }
.after { --fill: var(--primary) }
.legend::before { content: ""; display: inline-block; width: .7em; height: .7em; margin-inline-end: .4em; border-radius: 2px; background: var(--fill) }
.grade-chart { display: flex; padding: 0; overflow-x: auto; list-style: none; text-align: center }
.grade-chart > li { display: grid; flex: 1 0 4.25rem; align-content: start; margin: 0 }
.pillars { display: flex; gap: 3px; justify-content: center; align-items: end; height: 7rem; margin-block: 1.5rem .4rem; border-bottom: 1px solid var(--border) }
.pillars > div { position: relative; width: min(2.25rem, 38%); border-radius: 3px 3px 0 0; background: var(--fill); transition: height .25s }
.pillars span { position: absolute; inset: auto -.5rem 100%; font-size: .8rem }
.person { display: grid }
.standing { display: inline-flex; gap: .6rem; align-items: center; white-space: nowrap }

/* Corrections are in an examiner's red ink. */
.errata { display: grid; gap: .75rem; padding: 0; list-style: none; overflow-wrap: anywhere }
.errata > li { margin: 0; padding-inline-start: .75rem; border-inline-start: 3px solid var(--destructive) }
del { color: var(--muted-foreground); text-decoration-color: var(--destructive) }

/* Results */
.verdict, .result-card { display: flex; flex-wrap: wrap; gap: 1.25rem; align-items: center }
.verdict > div, .result-card > div { flex: 1 1 11rem }
.verdict h2 { font: 700 2rem / 1.1 var(--font-heading) }
.verdict h2 small { font: 1rem var(--font-sans); white-space: nowrap }
.grade-stamp { display: grid; margin: 0; place-content: center; min-width: 2.2em; height: 2.2em; padding-inline: .45em; border: 4px double var(--primary-text); border-radius: 1.1em; color: var(--primary-text); font: 700 1.75rem var(--font-heading) }
.verdict .grade-stamp { font-size: 2.5rem }
.boundaries { display: flex; flex-wrap: wrap; gap: 3px; width: 100%; padding: 0; list-style: none }
.boundaries > li { flex: 1 1 auto; margin: 0; padding: .35rem .6rem; border-radius: 4px; background: var(--muted); font-size: .8rem; text-align: center }
.boundaries > [aria-current] { background: var(--primary); color: var(--primary-foreground) }
.reason { min-width: 14rem; white-space: normal; overflow-wrap: anywhere }

/* Signing in */
.welcome { display: grid; grid-template-columns: repeat(auto-fit, minmax(min(20rem, 100%), 1fr)); gap: 2.5rem; align-content: center; align-items: center; max-width: 60rem; min-height: 90dvh; margin-inline: auto; padding: 1.5rem }
.welcome h1 { font-size: 2.4rem; line-height: 1.15 }
.brand-line { display: flex; gap: .5rem; align-items: center; color: var(--primary-text); font-weight: 600 }
.sign-in { width: 100%; max-width: 24rem; margin-inline: auto }
.signed-out { visibility: hidden }
.sign-in-again { width: 26rem; border: 0; background: none; box-shadow: none }
.sign-in-again[open] { display: grid; gap: 1rem }
.sign-in-again > .row { order: -1 }
.sign-in-again::backdrop { background: var(--background) }
fieldset[name=code] { display: contents }

@media (width < 48rem) {
  [role=tablist] { gap: .9rem }
  .question-fields { padding-block: .4rem }
  .question-fields > .topic { flex-basis: 100%; order: 1 }
  .question-fields > .amount { margin-inline-start: auto }
  .shares { grid-template-columns: repeat(2, auto) }
}

/* An exam's six tabs don't fit across a phone, so they take two rows. */
@media (width < 36rem) {
  .sections { display: grid; grid-template-columns: repeat(3, 1fr); gap: 0 }
  .sections > [role=tab] { justify-content: center; border-bottom: 1px solid var(--border) }
}
