.court-sheet { margin-top: 36px; }

/* On paper, the heading and the facts stay with their picture. */
h3, dl { break-after: avoid; break-inside: avoid; }

dl { display: flex; flex-wrap: wrap; gap: 6px 32px; margin: 0 0 8px; }
dt { color: var(--muted-foreground); font-size: 12px; font-weight: 400; }
dd { margin: 0; font-weight: 600; }

.line-number circle { fill: #fff; stroke: #57504a; stroke-width: 0.7; }
.line-number text { font-size: 8.5px; text-anchor: middle; dominant-baseline: central; }

.hint { margin-bottom: 8px; }
