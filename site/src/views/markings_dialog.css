.markings { width: 880px; max-width: calc(100vw - 24px); }

.halves { display: grid; grid-template-columns: minmax(0, 3fr) minmax(0, 2fr); align-items: start; gap: 24px; }
.half { display: grid; gap: 10px; }

.choices { display: flex; flex-wrap: wrap; gap: 6px; }
.choices [aria-pressed="true"] { background: var(--foreground); color: var(--background); }

svg[role="img"] { width: 100%; aspect-ratio: 5 / 3; border-radius: var(--radius); background: var(--wood); }
.picked { stroke: #8fe3ff; stroke-linecap: round; }

@media (width < 700px) {
  .halves { grid-template-columns: minmax(0, 1fr); }
}
