:global(#floor) .tag { cursor: grab; pointer-events: all; }
:global(#floor) .tag.locked { cursor: pointer; }

.stem { stroke: #0008; stroke-dasharray: 1 2; pointer-events: none; }
.pill { fill: #fffdf9; stroke: #0002; }
circle { stroke: #0005; }
text { fill: #292420; font-size: 11px; font-weight: 600; text-anchor: middle; dominant-baseline: central; }

.selected .pill { fill: #292420; }
.selected circle, .selected :global(.fixture) { stroke: #fff; }
.selected text { fill: #fff; }
