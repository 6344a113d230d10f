.corners { position: absolute; inset: 0; pointer-events: none; }
.corners.dragging { cursor: grab; pointer-events: auto; }

/* They're round and of one size, so a pointer that's over any is over the nearest too. */
.corner {
  position: absolute;
  width: 26px;
  min-width: 0;
  height: 26px;
  min-height: 0;
  padding: 0;
  border-radius: 50%;
  translate: -50% -50%;
  background: radial-gradient(circle, var(--card) 2.5px, var(--phase) 3.2px 5.6px, transparent 6.2px);
  cursor: grab;
  pointer-events: auto;
  touch-action: none;
}

.corner:is(.aimed, :focus-visible) {
  z-index: 1;
  background: radial-gradient(circle, var(--phase) 5px, var(--foreground) 5.6px 7px, transparent 7.6px);
}

/* This is on top, so that it's the one that a press gives the focus. */
.corner.aimed { z-index: 2; }

.corner span {
  display: none;
  position: absolute;
  bottom: 100%;
  left: 0;
  padding: 0.15rem 0.45rem;
  border-radius: 5px;
  background: var(--foreground);
  color: var(--background);
  font-size: 0.75rem;
  white-space: nowrap;
  pointer-events: none;
}
.corner .leftward { right: 0; left: auto; }
.corner.aimed span, .corners:not(:has(.aimed)) :focus-visible span { display: block; }
