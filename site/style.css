@import "stet/look";

@palette { color: #4350c9; gray: cool }

:root { --night: #0e1330 }

/* The frame */

.shell > header, .shell > header > nav { background: var(--night) }
.shell > header > nav > a:is([aria-current], :hover) { background: #8d9bff26 }
h1 { overflow-wrap: anywhere }
.me { flex-wrap: nowrap }
.me > a { display: flex; align-items: center; gap: 0.5rem; flex: 1; min-width: 0; color: inherit; text-decoration: none }
.me > a > .wide-only { overflow: hidden; text-overflow: ellipsis; white-space: nowrap }

/* Results and defects, wherever they're mentioned */

.tag, .version { font-family: var(--font-mono, ui-monospace, monospace); font-size: 0.9em; font-weight: 400 }
.tag { color: var(--muted-foreground) }
.badges, .with-icon { display: inline-flex; align-items: center; gap: 0.375rem; vertical-align: middle }
.with-icon > svg { flex: none; color: var(--muted-foreground) }
.byline { display: flex; flex-wrap: wrap; align-items: center; gap: 0.25rem 0.625rem }
.prose { max-width: 46rem; white-space: pre-line; overflow-wrap: anywhere }
.prose + .stats { margin-top: 1.75rem }
#corrections li { overflow-wrap: anywhere }
#shares li { align-items: center }
.facts { display: grid; grid-template-columns: auto minmax(0, 1fr); align-items: baseline; gap: 0.625rem 1.25rem }
.facts > dt { color: var(--muted-foreground) }
.facts > dd { margin: 0; overflow-wrap: anywhere }

/* Forms */

dialog.roomy { width: 40rem }
.long-form { max-width: 46rem }
.long-form > hgroup { margin-top: 0.5rem; padding-top: 1.25rem; border-top: 1px solid var(--border) }
form > .alert { max-width: none; margin: 0 }
.field-pair { display: flex; flex-wrap: wrap; gap: 1rem }
.field-pair > * { flex: 1 1 10rem }
.field-pair:has(select) > :first-child { flex-grow: 6 }
input.version { max-width: 12rem }
.step-choices { display: grid; grid-template-columns: repeat(auto-fill, minmax(13rem, 1fr)); gap: 0.5rem }
.step-choices > label { padding: 0.5rem 0.75rem; border: 1px solid var(--border); border-radius: var(--radius) }
.step-choices > label:has(:checked) { border-color: var(--ring); background: var(--selected) }
.step-choices > :not(label) { grid-column: 1 / -1; order: 1 }
/* This keeps its room, so that the buttons under it stay where they are. */
.forecast.stale { visibility: hidden }
footer:has(> .forecast) { flex-wrap: wrap; align-items: start }
footer > .forecast { flex: 1 1 20rem; margin: 0 }
.outdated { flex-wrap: wrap; align-items: center }
.counted { display: grid; gap: 0.375rem; overflow-wrap: anywhere }
.counted > * { margin: 0 }
.counted > ul { padding: 0; list-style: none }
.input-picker { --gap: 0.375rem }
.sheet-form, .sheet-form .alert { max-width: none }
.sheet-form textarea { field-sizing: fixed; height: 12rem; max-width: none; font-family: var(--font-mono, ui-monospace, monospace); white-space: pre }

/* Signing in */

.welcome { display: grid; grid-template-columns: repeat(auto-fit, minmax(min(100%, 26rem), 1fr)); align-items: center; min-height: 100dvh }
.welcome > .sign-in { border: 0; box-shadow: none; background: none }
.night-sky {
  align-self: stretch;
  display: grid;
  align-content: center;
  gap: 1rem;
  padding: clamp(1.5rem, 6vw, 5rem);
  background: url(/stars.svg), linear-gradient(160deg, var(--night) 40%, #262c6b);
}
.night-sky > * { margin: 0 }
.night-sky > svg { width: 3rem; height: 3rem; color: var(--primary-text) }
.night-sky > h1 { font-size: clamp(1.75rem, 4vw, 2.75rem); line-height: 1.1 }
.night-sky > p { max-width: 30rem; font-size: 1.1rem; color: #c3c8e6 }

.sign-in { width: 100%; max-width: 24rem; margin-inline: auto }
.signed-out { visibility: hidden }
.sign-in-again { width: 26rem; border: 0; background: none; box-shadow: none }
.sign-in-again[open] { display: grid; gap: 1rem }
.sign-in-again > .row { order: -1 }
.sign-in-again::backdrop { background: var(--background) }
fieldset[name=code] { display: contents }
