figure { margin: 0; }
figcaption { display: flex; align-items: baseline; justify-content: space-between; gap: 1rem; margin: 0 0 0.4rem; }
figcaption strong { color: var(--foreground); font-size: 0.82rem; white-space: nowrap; }
figcaption small { color: var(--muted-foreground); font-size: 0.75rem; text-align: end; }

.plot, .time-axis { position: relative; margin-inline: 2.3rem 0.5rem; user-select: none; }
.plot { height: var(--plot-height, 5.2rem); }
.plot > svg { display: block; width: 100%; height: 100%; cursor: crosshair; }
.plot > svg :global(*) { vector-effect: non-scaling-stroke; }
.grid { stroke: var(--border); }

.mark, .time-axis span { position: absolute; color: var(--muted-foreground); font-size: 0.7rem; white-space: nowrap; }
.mark { right: calc(100% + 0.4rem); translate: 0 -50%; }
.time-axis { height: 0.9rem; margin-top: -0.4rem; }
.time-axis span { translate: -50%; }

.playhead { position: absolute; inset-block: 0; width: 1px; background: var(--foreground); opacity: 0.55; will-change: transform; pointer-events: none; }
