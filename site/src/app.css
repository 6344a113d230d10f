main { display: grid; gap: 1rem; max-width: 112rem; margin: auto; padding: 1rem 1.25rem 2rem; }
header { display: flex; flex-wrap: wrap; align-items: center; justify-content: space-between; gap: 0.75rem; }
h1 { font-size: 1.3rem; }
hgroup p { margin: 0; color: var(--muted-foreground); }

.bench { display: grid; grid-template-columns: 20.5rem minmax(0, 1fr) 26rem; align-items: start; gap: 0.8rem; }
.results { display: grid; gap: 0.6rem; }
