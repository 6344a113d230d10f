.find { justify-self: start; }

.search { display: grid; grid-column: 1 / -1; grid-template-columns: minmax(0, 1fr); gap: 0.7rem; }
.search:not(.idle) { margin-top: 0.3rem; padding: 0.7rem; border: 1px solid var(--border); border-radius: 8px; background: var(--card); }
.progress { display: flex; align-items: center; justify-content: space-between; gap: 0.5rem; }
p { margin: 0; }
.spinner { margin-inline-end: 0.5rem; vertical-align: middle; }

.comparison :global(:is(table, thead, tr, th)) { --row-background: var(--card); background-color: var(--card); }
.comparison :global(:is(th, td)) { height: auto; padding: 0.25rem 0.4rem; }

.offers { display: grid; grid-template-columns: repeat(auto-fit, minmax(min(14rem, 100%), 1fr)); gap: 0.7rem 1.2rem; }
header { display: flex; align-items: center; justify-content: space-between; gap: 0.5rem; }
h3 { margin: 0; font-size: 0.95rem; }
ul { margin: 0.4rem 0 0; padding: 0; font-size: 0.78rem; list-style: none; }
li { display: flex; justify-content: space-between; gap: 0.4rem; margin: 0; padding-block: 0.2rem; border-top: 1px solid var(--border); }
.values { font-variant-numeric: tabular-nums; white-space: nowrap; }

@container (width < 28rem) {
  .comparison :global(:is(th, td, th *)) { font-size: 0.75rem; }
  .comparison :global(:is(th, td)) { padding-inline: 0.45rem 0; }
  .comparison :global(:is(th, td):first-child) { padding-inline: 0; }
  .comparison :global(:is(th, th *, td:first-child)) { white-space: normal; }
}
