.fixture { stroke: #292420; }
.permanent { fill: #292420; fill-opacity: 0.5; }
.out { fill: #fff; fill-opacity: 0.55; }
.put_away { fill: none; stroke-opacity: 0.7; }

.swatch { background: var(--wood); }
