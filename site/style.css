@import "stet/look";

@palette { color: #0b7a8f; gray: warm }

:root { --font-size: 14px; --ore: #ee8a72; }

html { background: light-dark(#f5f1ec, #111010); }

.panel { min-width: 0; padding: 0.85rem 1rem; border: 1px solid var(--border); border-radius: 12px; background: var(--card); }

/* The arrow keys still step a number, but there's no room for the buttons that do. */
input[type="number"] { width: 100%; min-width: 0; padding-inline: 0.4rem; appearance: textfield; text-align: end; font-variant-numeric: tabular-nums; }
input::-webkit-inner-spin-button { display: none; }
input:invalid { border-color: var(--destructive); }

.phase-load, .phase-dump { --phase: var(--ore); }
.phase-accelerate { --phase: #4aa876; }
.phase-brake { --phase: #9a7fd1; }
.phase-creep, .phase-hold { --phase: #86b9d6; }
.phase-cruise { --phase: #1f93ab; }
.phase-wait, .phase-changeover { --phase: #a8a29b; }
