header { display: flex; justify-content: space-between; align-items: center; gap: 1rem; }
.station-title { flex: 0 1 22rem; min-width: 0; font-size: 1.2rem; font-weight: 650; border-color: var(--border); }
.cell { width: 100%; min-width: 0; border-color: var(--border); }

/* A model's long name wraps, and doesn't squeeze the other columns. */
section :global(table) { table-layout: fixed; }
section :global(th), section :global(th *) { white-space: normal; }

.differs {
  border-color: color-mix(in srgb, var(--empty) 75%, var(--border));
  background: color-mix(in srgb, var(--empty) 16%, var(--card));
  font-weight: 600;
}

form {
  display: grid;
  grid-template-columns: 1fr 7rem 1fr 1fr 5rem auto;
  align-items: end;
  gap: 0.75rem;
  max-width: none;
  padding: 0.9rem;
  border-radius: 10px;
  background: var(--muted);
}

form button { align-self: end; }
form > small { grid-column: 1 / -1; }
form :is(label, input, select) { min-width: 0; width: 100%; }

@media (width < 48rem) { form { grid-template-columns: 1fr 1fr; } }
