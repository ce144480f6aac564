@import "stet/look";

@palette { color: #1d4e89; gray: warm }

:root {
  --font-heading: "Iowan Old Style", Charter, Georgia, "Times New Roman", serif;
  --radius: 6px;
}

h2 { font-family: var(--font-heading); }

.masthead {
  display: flex;
  flex-wrap: wrap;
  align-items: center;
  gap: 0.5rem 1rem;
  padding: 0.6rem 1.5rem;
  border-bottom: 1px solid var(--border);
}

.masthead h1 { display: flex; align-items: center; gap: 0.5rem; margin: 0; font-size: 1.3rem; }
.masthead h1 svg { color: var(--primary-text); }
.toolbar { --gap: 0.25rem; margin-inline-start: auto; }

.results { display: grid; grid-template-columns: minmax(0, 1fr); gap: 2.25rem; padding: 1rem 1.5rem 3rem; }

.results > .alert { margin-bottom: -1.5rem; }

.results > section > header {
  display: flex;
  flex-wrap: wrap;
  align-items: center;
  justify-content: space-between;
  gap: 0.5rem;
  padding-bottom: 0.5rem;
  border-bottom: 2px solid var(--foreground);
}

.results > section > header h2 { margin: 0; font-size: 1.3rem; }

#captions-title { scroll-margin-top: 1.5rem; }

/* The interview */

.interview { display: flex; flex-direction: column; gap: 1.1rem; padding: 1rem 1.5rem 0; }
.interview [role="tablist"] { flex: none; gap: 0; counter-reset: step; }

.interview [role="tab"] {
  flex: 1;
  flex-direction: column;
  gap: 0.2rem;
  height: auto;
  padding: 0.1rem 0 0.5rem;
}

.interview [role="tab"]::before {
  counter-increment: step;
  content: counter(step) / "";
  width: 1.6rem;
  border: 1px solid var(--input);
  border-radius: 50%;
  font: 700 0.9rem/1.5rem var(--font-heading);
}

.interview [role="tab"][aria-selected="true"]::before {
  border-color: var(--primary);
  background: var(--primary);
  color: var(--primary-foreground);
}

.interview > footer { display: flex; padding: 0.75rem 0; border-top: 1px solid var(--border); }
.interview > footer .end { margin-inline-start: auto; }
.step { display: grid; grid-template-columns: minmax(0, 1fr); gap: 1rem; margin: 0; padding: 0; }
.step h2 { font-size: 1.45rem; }
.step p { margin: 0; }

/* Each side is above its opposite. */
.side-picker { display: grid; grid: auto auto / auto-flow 1fr; gap: 0.35rem; }
.side-picker button { justify-content: space-between; padding-inline: 0.6rem; }
.side-picker small { color: inherit; font-weight: 400; }
.side-picker [aria-pressed="true"] { background: var(--primary); color: var(--primary-foreground); }

.features { margin: 0; padding: 0; list-style: none; }
.features li { display: flex; align-items: center; gap: 0.5rem; margin: 0; padding: 0.4rem 0; }
.features li + li { border-top: 1px solid var(--border); }
.numeral { min-width: 1.6rem; color: var(--primary-text); font: italic 700 1.1rem var(--font-heading); }
.summary { flex: 1; min-width: 0; line-height: 1.3; overflow-wrap: anywhere; }
.summary small { display: block; color: var(--muted-foreground); }

/* On a wide screen, the interview stays beside the results. */
@media screen and (min-width: 1050px) {
  .page > main {
    display: grid;
    grid-template-columns: 25rem minmax(0, 1fr);
    align-items: start;
    max-width: 105rem;
    margin-inline: auto;
  }

  .interview {
    position: sticky;
    top: 0;
    max-height: calc(100dvh - 3.5rem);
    overflow-y: auto;
    padding-inline-end: 0.25rem;
  }

  .interview > footer { position: sticky; bottom: 0; background: var(--background); }
}

@media (max-width: 640px) {
  .masthead, .interview, .results { padding-inline: 0.9rem; }
}

@media screen {
  .print-only { display: none; }
}

@media print {
  .interview, .toolbar, .screen-only, button.small, button.link { display: none; }
  .masthead, .results { padding-inline: 0; }
  .results > section > header { break-after: avoid; }

  /* The data table has several parts, and a sheet could otherwise end between them. */
  .coverage table, .coverage .table-message { break-before: avoid; }
  .coverage .table-message { break-inside: avoid; }
  .results .coverage { margin-inline: 0; padding-inline: 0; }
  .coverage td.wrap { overflow-wrap: anywhere; }
}
