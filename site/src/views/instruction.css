.instruction { flex: 1; display: flex; flex-wrap: wrap; align-items: center; gap: 0 0.6rem; min-width: 0; }
.words { flex: 1 1 7.75rem; line-height: 1.3; }
.title { display: block; font-weight: 550; }
small { color: var(--muted-foreground); font-weight: 400; }
.allowed { margin-left: auto; white-space: nowrap; }

.kind {
  flex: none;
  display: grid;
  place-items: center;
  width: 1.9rem;
  height: 1.9rem;
  border-radius: 8px;
  background: color-mix(in srgb, currentColor 13%, transparent);
}

.fixture { color: light-dark(#6d43c9, #bba2f7); }
.part { color: light-dark(#0b7a72, #5ed6c9); }
.setting { color: light-dark(#4a5a73, #a9b7cc); }
