section.panel { padding-top: 0.4rem; }
.sheet { display: block; margin: 0; padding: 0; }
.sheet :global(h2) { margin: 1.3rem 0 0; font-size: 0.95rem; }
.sheet :global(.hint) { margin: 0.4rem 0 0.6rem; color: var(--muted-foreground); font-size: 0.78rem; }
.sheet :global(.field-pairs) { display: grid; grid-template-columns: 1fr 1fr; align-items: end; gap: 0.7rem; margin-top: 0.7rem; }
.sheet :global(label) { color: var(--muted-foreground); font-weight: 400; }

/* On a small screen the verdict is out of sight, so its gist stays beside the fields. */
.gist { position: sticky; bottom: 0.5rem; margin: 0.75rem 0 0; padding: 0.45rem 0.75rem; border-radius: 8px; background: var(--success-soft); font-weight: 600; }
.gist.warning { background: var(--warning-soft); }
.gist.danger { background: var(--destructive-soft); }

@media (width >= 78rem) { .gist { display: none; } }
@media (width < 27rem) { section.panel { padding-inline: 0.5rem 0.7rem; } }
