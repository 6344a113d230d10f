header { display: flex; flex-wrap: wrap; align-items: center; gap: 0.75rem; margin-bottom: 0.5rem; }
hgroup { flex: 1 1 20rem; }
h2 { font-size: 1.05rem; }
hgroup p { margin: 0; color: var(--muted-foreground); }

label { flex-wrap: nowrap; white-space: nowrap; }
select { width: 11rem; }

.versions :global(:is(table, thead, tr, th)) { --row-background: var(--card); background-color: var(--card); }
.badge { margin-inline-start: 0.5rem; }
.name { overflow-wrap: anywhere; }
.tonnage, .buttons { display: inline-flex; align-items: center; gap: 0.5rem; }
.bar { width: clamp(4rem, 14vw, 16rem); }
.bar > span { display: block; height: 0.7rem; border-radius: 2px; background: var(--ore); }
.tonnage strong { min-width: 3em; }
