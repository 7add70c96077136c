@import "stet/look";

/* Blue-black ink on warm paper, with the headings of a printed exam. */
@palette { color: #2b4a8b; gray: warm }

:root { --font-heading: "Iowan Old Style", "Palatino Linotype", Charter, Georgia, serif }

.short-form { max-width: 30rem }
.cards { display: grid; grid-template-columns: repeat(auto-fill, minmax(min(20rem, 100%), 1fr)); gap: 1rem; padding: 0; list-style: none }

/* Signing in */
.welcome { display: grid; grid-template-columns: repeat(auto-fit, minmax(min(20rem, 100%), 1fr)); gap: 2.5rem; align-content: center; align-items: center; max-width: 60rem; min-height: 90dvh; margin-inline: auto; padding: 1.5rem }
.welcome h1 { font-size: 2.4rem; line-height: 1.15 }
.brand-line { display: flex; gap: .5rem; align-items: center; color: var(--primary-text); font-weight: 600 }
.sign-in { width: 100%; max-width: 24rem; margin-inline: auto }
.signed-out { visibility: hidden }
.sign-in-again { width: 26rem; border: 0; background: none; box-shadow: none }
.sign-in-again[open] { display: grid; gap: 1rem }
.sign-in-again > .row { order: -1 }
.sign-in-again::backdrop { background: var(--background) }
fieldset[name=code] { display: contents }
