.tools { padding: 8px 10px; container-type: inline-size; --gap: 2px; }
.tools label { margin-inline-end: 8px; font-size: 13px; }

@container (width < 740px) {
  .tool-label { display: none; }
  .tools .ghost { padding-inline: 7px; }
}
