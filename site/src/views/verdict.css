.verdict { display: grid; grid-template-columns: minmax(0, 1fr); align-content: start; align-items: start; gap: 0.45rem 1rem; outline: none; }
.judgment { display: grid; gap: 0.45rem; }
.refused { border-color: var(--destructive); background: var(--destructive-soft); }
p { display: flex; gap: 0.5rem; margin: 0; overflow-wrap: anywhere; }
p > :global(svg) { flex: none; margin-top: 0.15rem; }

.hour {
  height: 0.8rem;
  background: repeating-linear-gradient(135deg, var(--input) 0 1px, transparent 1px 4px);
}
.hour > div { height: 100%; background-image: linear-gradient(to left, var(--card) 2px, var(--ore) 2px); }
.next { color: var(--muted-foreground); }
.next strong { color: var(--foreground); }

/* Beside the verdict, the button stays put when an edit changes the verdict's length. */
@container (width >= 28rem) {
  .verdict { grid-template-columns: minmax(0, 1fr) auto; }
}
