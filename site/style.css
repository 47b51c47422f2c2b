@import "stet/look";

@palette { color: #0f7b76; gray: warm }

:root {
  --radius: 0.6rem;
  --font-size: 0.95rem;
  --font-heading: ui-rounded, "Nunito", "Trebuchet MS", var(--font-sans);
  --panel-radius: 1.1rem;
  --paper: light-dark(#f7f2e8, #151413);
  --water: light-dark(#b5e0f8, #1f5574);
  --water-needed: light-dark(#1674ad, #8fd0f5);
  --sky: light-dark(#d9f0f7, #1c3045);
  --hedge: light-dark(#b4dcb0, #24483c);
  --deep: #0e4644;
  --sunny: #ffcf5c;

  /* This keeps whatever has the focus from going under the totals. */
  scroll-padding-block: 7rem;
}

.stage-prep { --stage: #d5c2f5 }
.stage-bath { --stage: #8fd0f5 }
.stage-dryer { --stage: #ffc978 }
.stage-finish { --stage: #9ee0ae }

body { background: var(--paper) }
:where(:not(dialog)) > :is(h1, h2, h3, p) { margin: 0 }

.page {
  display: flex;
  flex-direction: column;
  gap: 1rem;
  max-width: 84rem;
  margin-inline: auto;
  padding: 0.9rem clamp(0.6rem, 2vw, 1.5rem);
}

.masthead { display: flex; align-items: center; gap: 0.3rem }
.masthead h1 { display: flex; align-items: center; gap: 0.4rem; color: var(--primary-text); font-size: 1.45rem }
.tools { display: flex; margin-inline-start: auto }
.masthead > p { margin-inline-start: 0.7rem }

.workspace {
  display: grid;
  grid-template-columns: minmax(0, 5fr) minmax(0, 7fr);
  gap: 1rem;
}

.run-sheet { grid-column: 1 / -1 }
.results, .pair { display: grid; grid-template-columns: minmax(0, 1fr); gap: 1rem }
.pair { grid-template-columns: repeat(auto-fit, minmax(min(18rem, 100%), 1fr)) }

.panel {
  display: grid;
  grid-template-columns: minmax(0, 1fr);
  align-content: start;
  gap: 0.9rem;
  padding: clamp(0.8rem, 2vw, 1.2rem);
  border: 1px solid var(--border);
  border-radius: var(--panel-radius);
  background: var(--card);
}

.panel > header { display: flex; flex-wrap: wrap; align-items: center; gap: 0.5rem }
.panel h2 { margin-inline-end: auto; font-size: 1.15rem }

.start-time, .inline-field { display: flex; align-items: center; gap: 0.5rem }
.start-time { flex-wrap: wrap }

.dialog-buttons { display: flex; flex-wrap: wrap; justify-content: end; gap: 0.5rem }

@media (max-width: 62rem) {
  .workspace { grid-template-columns: minmax(0, 1fr) }
}

@media (max-width: 44rem) {
  .dialog-buttons button { flex: auto; min-height: 2.75rem }
  .toasts { --toasts-inset: auto 0.6rem 5.5rem auto }
}

/* Stet's look hides what's behind a printed dialog, but any `display` of this page's own beats it. */
@media print {
  .page:has(dialog[open]) :not(dialog, dialog *, :has(dialog)) { display: none !important }
}
