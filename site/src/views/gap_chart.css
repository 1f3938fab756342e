.panel.gap-chart { grid-template-columns: minmax(0, 2fr) minmax(0, 3fr); gap: 1.25rem 3rem; }
.stack { --gap: 0.75rem; }
.fields { display: grid; grid-template-columns: repeat(3, 1fr); align-items: end; gap: 1rem; }
.bars { display: flex; gap: 2px; }

.bars button {
  flex: 1 1 0;
  min-width: 0;
  display: flex;
  flex-direction: column;
  justify-content: end;
  align-items: center;
  gap: 0;
  padding: 0.3rem 0;
  border-radius: 10px;
  text-align: center;
}

.bars button:hover { background: var(--muted); }
.bars button[aria-pressed="true"] { background: var(--muted); box-shadow: inset 0 0 0 2px var(--primary); }
.bars small { margin-top: 0.25rem; font-size: clamp(0.7rem, 2vw, 0.85rem); }

.bar {
  width: 56%;
  height: calc(var(--share) * 8.5rem);
  background: var(--key);
  transition: height 0.3s;
  print-color-adjust: exact;
}

@media (width < 44rem) { .panel.gap-chart { grid-template-columns: minmax(0, 1fr); } }
