.sheet { max-width: 860px; margin-inline: auto; --background: #fff; background: var(--background); color: var(--foreground); }

h2 { font-size: 26px; overflow-wrap: anywhere; }
section { margin-top: 24px; break-inside: avoid; }
section > p { margin-block: 8px; }

.sheet :global(h3) { margin: 0 0 10px; padding-bottom: 6px; border-bottom: 2px solid; font-size: 16px; }
.sheet :global(:is(td, th)) { height: auto; padding: 3px 6px; font-size: 12px; }

.coats { display: grid; grid-template-columns: repeat(auto-fill, minmax(150px, 1fr)); gap: 10px; margin: 0; padding: 0; }
.coats li { display: grid; align-content: start; margin: 0; text-align: center; }

.unresolved { font-size: 13px; }

@media screen {
  .sheet { padding: clamp(16px, 5vw, 56px); box-shadow: 0 2px 14px #0002; }
}
