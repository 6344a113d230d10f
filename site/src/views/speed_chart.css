.speed-chart { --plot-height: clamp(12rem, 24vh, 20rem); }
.limit { fill: light-dark(#fbeac4, #453719); }
.limit.broken { fill: light-dark(#fbb9b3, #7a2828); }
.area { fill: var(--phase); opacity: 0.45; }
.baseline { fill: none; stroke: var(--muted-foreground); stroke-width: 1.5; stroke-dasharray: 2 3; }
.line { fill: none; stroke: var(--primary-text); stroke-width: 2; stroke-linejoin: round; }

.limit-names {
  position: absolute;
  inset: 0.25rem 0 auto;
  display: grid;
  grid-template-columns: repeat(100, 1%);
  grid-auto-flow: dense;
  align-items: start;
  pointer-events: none;
}

.limit-name {
  max-height: 2.4em;
  overflow: hidden;
  color: var(--warning);
  font-size: 0.68rem;
  line-height: 1.2;
  text-align: center;
  text-overflow: ellipsis;
  overflow-wrap: normal;
}

.limit-name.broken {
  justify-self: center;
  max-height: none;
  padding-inline: 0.2rem;
  border-radius: 3px;
  background: color-mix(in srgb, var(--card) 85%, transparent);
  color: var(--destructive);
  font-weight: 600;
  overflow-wrap: anywhere;
}
