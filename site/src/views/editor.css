section { padding-top: 0.4rem; }
.sheet { display: block; margin: 0; padding: 0; }
.sheet :global(h2) { margin: 1.3rem 0 0; font-size: 0.95rem; }
.sheet :global(.hint) { margin: 0.4rem 0 0.6rem; color: var(--muted-foreground); font-size: 0.78rem; }
.sheet :global(.field-pairs) { display: grid; grid-template-columns: 1fr 1fr; align-items: end; gap: 0.7rem; margin-top: 0.7rem; }
.sheet :global(label) { color: var(--muted-foreground); font-weight: 400; }
