@import "stet/look";

@palette { color: #0f6b63; gray: warm }

:root {
  --paper: light-dark(#f6f2ea, #151412);
  --font-heading: "Iowan Old Style", Charter, Georgia, serif;
  --mono: ui-monospace, "SF Mono", Menlo, Consolas, "DejaVu Sans Mono", monospace;
}

html, body { background: var(--paper) }

/* On the right, a toast would cover the button that copies feedback. */
.toasts { --toasts-inset: auto auto 1rem 1rem }

/* A drop's notice may name any number of files, so its text scrolls and its × stays in reach. */
.toast > span { max-height: 55dvh; overflow-y: auto; white-space: pre-line; overflow-wrap: anywhere }

/* Each outcome has a color for text, one for fills and a soft one for backgrounds. */
.is-exact { --ink: var(--success); --fill: light-dark(#1c7546, #3da56c); --soft: var(--success-soft) }
.is-accepted { --ink: var(--success); --fill: #7cc596; --soft: var(--success-soft) }
.is-near { --ink: var(--warning); --fill: #eeb443; --soft: var(--warning-soft) }
.is-incomplete { --ink: light-dark(#2b5797, #9fc1f2); --fill: #7fa3d6; --soft: light-dark(#e6eefa, #1c2a3f) }
.is-wrong { --ink: var(--destructive); --fill: #d4574a; --soft: var(--destructive-soft) }
.is-unmarked { --ink: var(--muted-foreground); --fill: var(--accent); --soft: var(--secondary) }

.page { max-width: 90rem; margin-inline: auto; padding: 1rem clamp(0.6rem, 2vw, 1.5rem) 2rem }
.page main, .setup, .results { display: grid; grid-template-columns: minmax(0, 1fr); gap: 1rem }

@media (min-width: 70rem) {
  .setup { grid-template-columns: minmax(0, 1fr) minmax(0, 2.2fr) }
  .setup:has(.test-tabs) { grid-template-columns: minmax(0, 1fr) minmax(46rem, 1.3fr) }
  .results { grid-template-columns: minmax(43rem, 1.15fr) minmax(0, 1fr); align-items: start }
  .results:has(.by-test) { grid-template-columns: minmax(46rem, 1.3fr) minmax(0, 1fr) }
  .results > :only-child { grid-column: 1 / -1 }
}

.masthead {
  display: flex;
  flex-wrap: wrap;
  align-items: center;
  gap: 0.75rem;
  margin-bottom: 1rem;

  hgroup { flex: 1 1 14rem }
  h1 { font-size: 1.35rem; line-height: 1.2 }
  p { margin: 0 }
}

.exercise-bar input { flex: 1 1 18rem; width: 18rem; font-weight: 600 }
.page > footer { margin-top: 1rem; font-size: 0.8rem; text-align: center }

.logo {
  padding: 0.7rem 0.5rem;
  border-radius: 0.6rem;
  background: var(--primary);
  color: var(--primary-foreground);
  font: 700 1rem var(--mono);
}

.panel {
  display: flex;
  flex-direction: column;
  gap: 0.75rem;
  padding: 1rem;
  border: 1px solid var(--border);
  border-radius: 0.8rem;
  background: var(--card);

  > header { display: flex; flex-wrap: wrap; align-items: center; gap: 0.4rem 0.75rem }
  > header > .row { --gap: 0.25rem; margin-left: auto }
  p { margin: 0 }
  h2 { margin: 0; font: 700 1.25rem var(--font-heading); overflow-wrap: anywhere }
}

.test-tabs { flex-wrap: wrap; gap: 0 0.6rem }
.test-panel { display: grid; grid-template-columns: minmax(0, 1fr); gap: 0.75rem; margin: 0; padding: 0 }
#tests-panel:has(#test-input) #expected { min-height: 5rem }
#test-input { min-height: 2.25rem; max-height: 6rem }
#prompts { min-height: 3.6rem; max-height: 9rem }
.student-form { width: 36rem }
.draft { display: grid; grid-template-columns: minmax(0, 1fr); gap: 0.4rem }
.draft p { margin: 0 }
.student-form:has(.draft + .draft) .output-field { min-height: 4rem }
.both-outputs { display: flex; flex-wrap: wrap; gap: 0.5rem }

/* Each line takes its own direction, as it will in a chat. */
.message {
  margin: 0;
  font: 0.875rem/1.45 var(--font-sans);
  white-space: pre-wrap;
  overflow-wrap: anywhere;
  unicode-bidi: plaintext;
  text-align: start;
}

/* Two columns sort by numbers but show words, so they aren't aligned as numbers. */
.roster {
  tr:not(:hover, :has([aria-current])) { --row-background: var(--card) }
  :is(th, td) { text-align: start }
  th button { flex-direction: row; justify-content: start }
  .row-link { font-weight: 600 }
}

/* A phone draws no scroll bar, so the list only scrolls by itself when the details are beside it. */
@media (min-width: 70rem) {
  .roster .marks { max-height: 36rem }
}
