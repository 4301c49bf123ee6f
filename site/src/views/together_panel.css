.together { padding-bottom: 6px; border-top: 1px solid var(--border); background: var(--background); }

.groups { display: flex; flex-wrap: wrap; gap: 10px 16px; margin: 0; padding: 0; list-style: none; }

/* The height is fixed, or the floor above would change size in the middle of a drag. */
.together .groups { height: 94px; flex-wrap: nowrap; overflow: auto; }

.switches { display: flex; flex-wrap: wrap; gap: 6px 16px; max-height: 68px; margin: -3px; padding: 3px; overflow: auto; }
.switches label { flex: none; margin: 0; font-size: 13px; }

.blocked { flex: 0 0 100%; margin: 0; font-size: 12px; overflow-wrap: anywhere; }
.together .blocked { flex: 1 0 170px; max-width: max-content; overflow-y: auto; }

.group { display: flex; flex: none; align-items: start; gap: 10px; margin: 0; font-size: 12px; break-inside: avoid; }
.group svg { flex: none; width: 100px; max-height: 80px; border-radius: 4px; }
.group span { max-width: 124px; overflow-wrap: anywhere; }
.group strong, .blocked strong { display: block; font-size: 13px; }
.group.alone { color: var(--muted-foreground); }

/* Beside a group's name, the count of the rest would read as a part of it. */
.more { flex: 0 0 100%; }
.together .more { flex: none; }

.boards { fill: var(--wood); }
.outlines { fill: none; stroke: #fffb; stroke-width: 0.6px; vector-effect: non-scaling-stroke; }
