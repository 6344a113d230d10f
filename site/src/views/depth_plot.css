text { fill: #c3ccd6; font-size: 11px; }
.heading { fill: #f2f6fa; font-weight: 600; }
.backing { fill: #0e1116; opacity: 0.62; }
.grid { stroke: #ffffff1c; }
.zone rect { fill: #e9b13c40; stroke: #e9b13c; stroke-width: 0.75; }
.zone text { fill: #ffdf9b; paint-order: stroke; stroke: #1c1a16; stroke-width: 3; }
.broken text { fill: #ffb3b3; }
.broken rect { fill: #ff4d4d70; stroke: #ff6b6b; stroke-width: 1.5; }
.rising { --skip: #5fd6e8; }
.descending { --skip: #ec8fff; --dashes: 5 3; }
.by-depth, .key path { fill: none; stroke: var(--skip); stroke-width: 2; stroke-dasharray: var(--dashes, none); stroke-linejoin: round; }
.key text, .zone tspan { fill: var(--skip); font-weight: 400; }
.key text { font-size: 10px; }
.other-marker { fill: #14181e; stroke: #ec8fff; stroke-width: 1.5; }
.leader { stroke: #f2f6fa; stroke-dasharray: 2 3; }
.marker { fill: #f58f78; stroke: #fff; stroke-width: 1.5; }
