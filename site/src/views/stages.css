.headings, .leg {
  display: grid;
  grid-template-columns: minmax(0, 1fr) 3.4rem 3.3rem 3rem 1.55rem 1.3rem;
  align-items: center;
  column-gap: 0.3rem;
}

.headings { padding: 0.6rem 0 0.2rem; font-size: 0.75rem; font-weight: 600; text-align: end; white-space: nowrap; }
.headings small { display: block; line-height: 1; }
.headings > :first-child { grid-column: 2; }
small { color: var(--muted-foreground); font-size: 0.72rem; font-weight: 400; }

.stages { gap: 0; }
.stages > :global(li) { gap: 0; margin: 0; padding: 0; border: 0; box-shadow: none; }
.stages > :global(li > button) { width: 1.5rem; min-width: 0; height: 2rem; margin: 0; padding: 7px 6px; opacity: 0.6; }
.fixed { padding-inline-start: 1.5rem; }

.leg { flex: 1; min-width: 0; padding-block: 0.3rem; border-top: 1px solid var(--border); }
.title { display: grid; padding-inline-start: 0.5rem; border-inline-start: 4px solid var(--phase); line-height: 1.3; }
.fixed .title { grid-column: span 2; }
.steep { background: var(--warning-soft); }
.steep .steepest { color: var(--warning); font-weight: 600; }
.speeding { background: var(--destructive-soft); }
.speeding .title small { color: var(--destructive); font-weight: 600; }

.leg input { padding-inline: 0.3rem; }
.speed { grid-column: 2; }
.time { grid-column: 3; }
.easing { grid-column: 4; }
.note { grid-column: 4; line-height: 1.1; }
.lock { grid-column: 5; }
.actions { grid-column: 6; }
.lock, .actions { width: 100%; min-width: 0; padding-inline: 0; }
.lock { color: var(--muted-foreground); opacity: 0.7; }
.locked .lock { background: var(--primary); color: var(--primary-foreground); opacity: 1; }
.steepest { grid-column: 1 / 5; margin-bottom: -0.2rem; line-height: 1.3; text-align: end; font-variant-numeric: tabular-nums; }
.remark { grid-column: 1 / -1; color: var(--warning); text-align: end; }

span.speed, .fitted { padding-inline: 0.35rem; text-align: end; font-variant-numeric: tabular-nums; }
span.speed { color: var(--muted-foreground); }
.fitted { color: var(--primary-text); font-weight: 700; }

@media (width < 27rem) {
  .headings, .leg { grid-template-columns: minmax(0, 1fr) 3.3rem 3.1rem 2.5rem 1.5rem 1.1rem; column-gap: 0.2rem; }
  .title { padding-inline-start: 0.3rem; font-size: 0.8rem; }
  .title small { font-size: 0.66rem; }
  .leg input { padding-inline: 0.2rem; }
}
