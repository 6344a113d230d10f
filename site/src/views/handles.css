.handles { position: absolute; inset: 0; pointer-events: none; }
.handles.dragging { pointer-events: auto; }

.handle {
  position: absolute;
  width: 18px;
  min-width: 0;
  height: 26px;
  min-height: 0;
  padding: 0;
  translate: -50% -50%;
  background: radial-gradient(circle, var(--card) 2.5px, var(--phase) 3.2px 5.6px, transparent 6.2px);
  cursor: grab;
  pointer-events: auto;
  touch-action: none;
}

.handle:is(:hover, :focus-visible, :active) {
  z-index: 1;
  background: radial-gradient(circle, var(--phase) 5px, var(--foreground) 5.6px 7px, transparent 7.6px);
}

.handle span {
  display: none;
  position: absolute;
  bottom: 100%;
  left: 0;
  padding: 0.15rem 0.45rem;
  border-radius: 5px;
  background: var(--foreground);
  color: var(--background);
  font-size: 0.75rem;
  white-space: nowrap;
  pointer-events: none;
}
.handle .leftward { right: 0; left: auto; }
.handle:is(:hover, :focus-visible, :active) span { display: block; }
