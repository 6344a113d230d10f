.preview {
  overflow: hidden;
  border: 1px solid var(--border);
  border-radius: 12px;
  background: #14181e;
  color: var(--foreground);
}

.preview > svg { display: block; width: 100%; }

.readings { display: grid; grid-template-columns: 1.2fr 1fr 1fr; margin: 0; padding: 0.75rem 1rem 0; }
dt, small { color: var(--muted-foreground); font-size: 0.75rem; }
dd { margin: 0; font-weight: 600; font-variant-numeric: tabular-nums; }

.controls { display: flex; align-items: center; gap: 0.6rem; padding: 0.6rem 1rem; }
.controls input { flex: 1; width: 0; min-width: 0; }
small { display: block; padding: 0 1rem 0.75rem; }
