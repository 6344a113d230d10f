.figures { display: grid; grid-template-columns: repeat(4, minmax(0, 1fr)); gap: 0.6rem; margin: 0; }
.figures > div { padding: 0.65rem 0.85rem; }

/* These keep their height, so the chart below stays put while it's dragged. */
dt, dd { margin: 0; overflow: hidden; text-overflow: ellipsis; white-space: nowrap; }
.change strong { color: var(--foreground); }
dt, .detail, .change, .availability { color: var(--muted-foreground); font-size: 0.78rem; }
.value { font-size: clamp(1.35rem, 4cqi, 1.7rem); font-weight: 700; letter-spacing: -0.02em; line-height: 1.25; font-variant-numeric: tabular-nums; }

.output .value { color: var(--primary-text); }
.figures > .refused { border-color: var(--destructive); background: var(--destructive-soft); }
.refused .value, .refused .detail { color: var(--destructive); }
.refused .detail { white-space: normal; }
.figures:has(.change) .refused .detail { height: 2lh; }
.figures:not(:has(.change)) .detail { white-space: nowrap; }
.availability { white-space: normal; }
.over .value { color: var(--warning); }

.gauge { display: flex; align-items: center; gap: 0.5rem; }
.bar { position: relative; flex: 1; height: 6px; border-radius: 3px; background: var(--accent); }
.bar > span { display: block; height: 100%; border-radius: inherit; background: var(--success-mark); }
.over .bar > span { background: var(--warning-mark); }
.bar::after { content: ""; position: absolute; inset: -3px auto -3px 66.7%; width: 1.5px; background: var(--foreground); }

@container (width < 31rem) {
  .figures { grid-template-columns: repeat(2, minmax(0, 1fr)); }
}
