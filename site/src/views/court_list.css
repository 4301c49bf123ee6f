.layers :global(li) { gap: 2px; padding: 1px 2px; }
.layers :global(li):has(:global(.layer[aria-pressed="true"])) { background: var(--accent); border-color: var(--ring); }
