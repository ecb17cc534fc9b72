@import "stet/look";

/* High-visibility orange on concrete. Green, amber and red are kept for the three verdicts. */
@palette { color: #ea6a0a; gray: warm; buttons: ink }

:root { --radius: 6px }

.shell > header .brand svg { color: var(--primary-text) }
.account { display: flex; align-items: center; gap: .5rem; color: inherit; text-decoration: none }
.short-form { max-width: 30rem }
.cards { display: grid; grid-template-columns: repeat(auto-fill, minmax(min(20rem, 100%), 1fr)); gap: 1rem; padding: 0; list-style: none }
.back { display: inline-flex; align-items: center; gap: .35rem; width: fit-content; color: var(--muted-foreground); text-decoration: none }
.back + header { margin-top: .5rem }
.briefing { max-width: 46rem; white-space: pre-line }
h1, h2, h3, .briefing { overflow-wrap: anywhere }

/* Features and verdicts */
.tag { display: inline-block; padding: .1rem .5rem; border: 1px solid var(--border); border-radius: 4px; background: var(--muted); font-weight: 500; overflow-wrap: anywhere }

/* Signing in */
.welcome { display: grid; grid-template-columns: repeat(auto-fit, minmax(min(20rem, 100%), 1fr)); gap: 2rem 4rem; align-items: center; align-content: center; min-height: 100dvh; max-width: 62rem; margin-inline: auto; padding: 1.5rem }
.welcome h1 { font-size: 2.5rem; line-height: 1.1 }
.welcome > :first-child p { font-size: 1.1rem }
.sign-in { width: 100%; max-width: 24rem; margin-inline: auto }
.signed-out { visibility: hidden }
.sign-in-again { width: 26rem; border: 0; background: none; box-shadow: none }
.sign-in-again[open] { display: grid; gap: 1rem }
.sign-in-again > .row { order: -1 }
.sign-in-again::backdrop { background: var(--background) }
fieldset[name=code] { display: contents }
