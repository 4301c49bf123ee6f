#floor { display: block; width: 100cqw; height: 100cqh; outline: none; user-select: none; }
#floor > :global(*) { pointer-events: none; }

#floor .grip { fill: transparent; cursor: grab; pointer-events: all; touch-action: none; }
#floor .grip:hover { fill: #fff2; }
#floor.sliding, #floor.sliding .grip { cursor: grabbing; }

.too-close { fill: none; stroke: #fff75c; stroke-linecap: round; stroke-opacity: 0.7; }
