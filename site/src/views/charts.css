.charts { display: grid; gap: 0.8rem; }
.line { fill: none; stroke-width: 1.5; stroke-linejoin: round; }
.bounce { stroke: light-dark(#cf5a3e, #f58f78); }
.pull { fill: #9a7fd130; stroke: light-dark(#7354b8, #b39bea); }
.rating { fill: none; stroke: var(--warning-mark); stroke-dasharray: 5 4; }
