/* Chromium heeds touch-action on an <svg>, and not on the shapes inside it. */
#floor { display: block; width: 100cqw; height: 100cqh; outline: none; user-select: none; touch-action: none; }
#floor > :global(*) { pointer-events: none; }

#floor .grip { fill: transparent; cursor: grab; pointer-events: all; }
#floor .grip:hover { fill: #fff2; }
#floor.sliding, #floor.sliding .grip { cursor: grabbing; }

/* The height is fixed, or the floor would change size as the words do. */
.caption { display: flex; align-items: center; justify-content: space-between; height: 36px; padding-inline: 16px; line-height: 1.3; }

.legend { display: flex; align-items: center; gap: 6px; white-space: nowrap; }
.legend i { width: 22px; height: 10px; margin-inline-start: 8px; }
.hatch { background: repeating-linear-gradient(90deg, #fff 0 2px, #f0a000 0 4px); }
.halo { border: 4px solid #8fa6cf; border-inline-width: 0; background: #1c1a19; }

@media (width < 600px) {
  .legend { display: none; }
}
