main { display: grid; grid-template-columns: minmax(0, 1fr); gap: 0.8rem; max-width: 112rem; margin: auto; padding: 0.9rem clamp(0.6rem, 2vw, 1.25rem) 5rem; }
header { display: flex; flex-wrap: wrap; align-items: center; justify-content: space-between; gap: 0.75rem; scroll-margin: 1rem; }
header .row { gap: 0.3rem; }
hgroup { flex-grow: 1; }
h1 { font-size: 1.3rem; }
hgroup p { margin: 0; color: var(--muted-foreground); }

.bench { display: grid; grid-template-columns: minmax(0, 1fr); gap: 0.8rem; }
.results { display: grid; grid-template-columns: minmax(0, 1fr); grid-template-rows: auto auto 1fr; gap: 0.6rem; container-type: inline-size; }
.editor { display: grid; }
.picture { width: 100%; max-width: 24rem; margin-inline: auto; }

@media (width < 48rem) {
  .results { order: -1; }
}

@media (width >= 48rem) {
  .bench { grid-template-columns: clamp(18rem, 23.5vw, 24rem) minmax(0, 1fr); }
  .picture { position: sticky; top: 0.8rem; grid-row: span 2; align-self: start; }
}

@media (width >= 78rem) {
  .bench { grid-template-columns: clamp(18rem, 23.5vw, 24rem) minmax(0, 1fr) 25rem; }
  .picture { grid-row: auto; }
}
