.layer { display: flex; flex: 1; align-items: center; gap: 8px; min-width: 0; padding: 6px 2px; }
.layer-name { overflow: hidden; font-weight: 550; text-overflow: ellipsis; white-space: nowrap; }
.layer small { margin-inline-start: auto; color: var(--muted-foreground); font-size: 11px; white-space: nowrap; }

.lock[aria-pressed="false"] { color: var(--muted-foreground); opacity: 0.6; }
