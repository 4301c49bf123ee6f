.figures, .totals { display: grid; grid-template-columns: 1fr 1fr; gap: 4px 18px; margin: 0; }
.figures dt { color: var(--muted-foreground); font-size: 12px; font-weight: 400; }
.figures dd { margin: 0; font-size: 22px; font-variant-numeric: tabular-nums; font-weight: 650; }

.bar { display: flex; gap: 2px; height: 16px; padding: 4px; border-radius: 4px; background: var(--wood); }

.totals li { display: flex; align-items: center; gap: 6px; margin: 0; font-size: 13px; white-space: nowrap; }
