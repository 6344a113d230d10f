.charts { display: grid; gap: 0.8rem; }
.line { fill: none; stroke-width: 1.5; stroke-linejoin: round; }
.rising { --skip: light-dark(#0b7a8f, #5fd6e8); }
.descending { --skip: light-dark(#b935b0, #ec8fff); }
.bounce { stroke: var(--skip); }
.bounce.descending { stroke-width: 1; }
.bounce-chart span { white-space: nowrap; }
.skip-key { margin-inline-end: 0.5rem; color: var(--skip); }
.skip-key::before { content: ""; display: inline-block; width: 0.9rem; margin-inline-end: 0.25rem; border-top: 2px solid; vertical-align: middle; }
.skip-key.descending::before { border-top-width: 1px; }
.pull { fill: #9a7fd130; stroke: light-dark(#7354b8, #b39bea); }
.rating { fill: none; stroke: var(--warning-mark); stroke-dasharray: 5 4; }
