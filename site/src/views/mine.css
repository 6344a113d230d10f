.sky { fill: #22384f; }
.sun { fill: #f6e3c0; }
.tailings { fill: #3a4259; }
.till { fill: #3b3531; }
.shale { fill: #2b2e35; }
.sand { fill: #39352f; }
.limestone { fill: #2a3036; }
.salt { fill: #322e35; }
.seam { fill: #5b3635; }
.opening { fill: #0e1116; }
.ore { fill: #f58f78; }
.pour { fill: none; stroke: #f58f78; stroke-width: 3.5; stroke-linecap: round; stroke-dasharray: 0.1 6; }
.bin { fill: #7f93a8; }
.guide { stroke: #2b333d; }
.steel { fill: none; stroke: #7f93a8; stroke-width: 3; stroke-linejoin: round; }
.wheel { fill: #22384f; stroke: #dbe5ee; stroke-width: 2; }
.rope { fill: none; stroke: #e9dcc3; stroke-width: 1.1; stroke-linejoin: round; }
.other-skip { fill: #1a2028; stroke: #55626f; }
.body, .bail { fill: none; stroke: #f2f6fa; stroke-width: 2; stroke-linejoin: round; }
.body { fill: #27303b; }
