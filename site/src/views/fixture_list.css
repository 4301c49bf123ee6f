.fixture-list { display: grid; grid-template-columns: minmax(0, 1fr); gap: 7px; }

li {
  display: flex;
  align-items: center;
  gap: 2px;
  margin: 0;
  padding: 1px 2px 1px 8px;
  border: 1px solid var(--border);
  border-radius: var(--radius);
  background: var(--card);
}

.selected { background: var(--accent); border-color: var(--ring); }
