ul { margin: 0 0 0.75rem; padding: 0; list-style: none; }
.headings, .zone-row { display: grid; grid-template-columns: minmax(0, 1fr) repeat(3, 3.9rem) 1.75rem; align-items: center; gap: 0.3rem; }
.headings { font-size: 0.75rem; font-weight: 600; white-space: nowrap; }
.headings > :not(:first-child) { text-align: end; }
.zone-row { padding-block: 0.55rem; }
.zone-row + .zone-row { border-top: 1px solid var(--border); }
.zone-row :global(input) { min-width: 0; }
.binds { display: flex; grid-column: 1 / -2; align-items: center; justify-content: end; gap: 0.5rem; }
.binds select { width: 12.3rem; }
.zone-row small { grid-column: 1 / -1; }
.broken :global(input) { border-color: var(--destructive); background: var(--destructive-soft); }
