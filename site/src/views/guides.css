.clear-space { fill-opacity: 0.13; stroke-opacity: 0.7; }
.playing-area { fill: #fff7e6; fill-opacity: 0.3; }
.borrowed { fill: none; stroke-opacity: 0.4; }
.too-close { stroke: #f0a000; }

.dimensions path { fill: none; stroke: var(--muted-foreground); }
.dimensions text { fill: var(--foreground); text-anchor: middle; }
