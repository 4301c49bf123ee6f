@import "stet/look";

/* The page stays neutral, so that color always means paint. */
@palette { color: #a8641c; gray: warm; buttons: ink }

:root {
  --font-size: 14px;
  --spacing: 3.5px;
  --wood: #e6c590;
  --desk: light-dark(#f3efe8, #1a1714);
}

/* The frame */

.top-bar {
  display: flex;
  align-items: center;
  gap: 8px 28px;
  padding: 8px 16px;
  border-bottom: 1px solid var(--border);
  --gap: 4px;
}

.top-bar h1 { display: flex; align-items: center; gap: 10px; margin: 0; font-size: 16px; }
.top-bar h1 img { width: 28px; max-width: none; }

.screen { margin: 0; padding: 0; }
.stage { display: flex; flex-direction: column; min-width: 0; background: var(--desk); }
.workspace { display: grid; grid-template-columns: minmax(0, 1fr); }

@media screen and (width >= 1100px) {
  .app { display: grid; grid-template-rows: auto minmax(0, 1fr); height: 100dvh; }
  .workspace { height: 100%; grid-template: minmax(0, 1fr) / 330px minmax(0, 1fr) 300px; }
  .screen, .sidebar { position: relative; overflow-y: auto; }
  .results { border-inline-start: 1px solid var(--border); }
  .inputs { border-inline-end: 1px solid var(--border); }
}

@media screen and (width < 1100px) {
  .top-bar { column-gap: 18px; padding-inline: 10px; }
  .sidebar { border-top: 1px solid var(--border); }
  .stage { order: -1; grid-column: 1 / -1; }
}

@media screen and (width < 760px) {
  .top-bar { flex-wrap: wrap; row-gap: 0; padding-bottom: 0; }
  .top-bar [role="tablist"] { order: 1; width: 100%; box-shadow: none; }
}

@media screen and (700px <= width < 1100px) {
  .workspace { grid-template-columns: repeat(2, minmax(0, 1fr)); }
}

@media screen and (width >= 900px) {
  .desk { padding-block: 28px; background: var(--desk); }
}

@media print {
  .top-bar { display: none; }
}

@page { margin: 14mm; }

/* Parts that several views use */

.panel { display: grid; grid-template-columns: minmax(0, 1fr); gap: 10px; padding: 14px 16px 16px; }
.panel + .panel { border-top: 1px solid var(--border); }
.panel > header { display: flex; align-items: center; justify-content: space-between; gap: 8px; }
.panel h2 { margin: 0; font-size: 14px; overflow-wrap: anywhere; }
.panel .status { margin: 0; white-space: normal; }
.panel ul { margin: 0; padding: 0; list-style: none; }

.unbroken { display: inline-block; }
.hint { margin: 0; color: var(--muted-foreground); font-size: 12px; }

.swatch {
  display: inline-block;
  flex: none;
  width: 12px;
  height: 12px;
  border-radius: 3px;
  vertical-align: -1px;
  box-shadow: 0 0 0 1px light-dark(#0004, #fff6);
  print-color-adjust: exact;
}

.fields { display: flex; align-items: start; gap: 8px; }
.field { flex: 1; min-width: 0; gap: 3px; }
.field.double { flex: 2 8px; }
.field > span { color: var(--muted-foreground); font-size: 12px; font-weight: 400; }
.field :is(input, select) { width: 100%; min-width: 0; }
.field input { padding-inline: 7px 3px; }

.finding {
  display: flex;
  justify-content: start;
  box-sizing: content-box;
  gap: 10px;
  width: 100%;
  margin-inline: -6px;
  padding: 5px 6px;
  border-radius: var(--radius);
  font-size: 13px;
  line-height: 1.35;
  overflow-wrap: anywhere;
}

.finding:hover { background: var(--accent); }
.finding small { display: block; color: var(--muted-foreground); font-size: 12px; }
