.crossing { align-items: center; }
.crossing svg { flex: none; width: 40px; height: 40px; border-radius: 6px; background: var(--wood); }
