.editor { display: grid; grid-template-columns: 18rem minmax(0, 1fr); gap: 1rem; align-items: start; }

.station {
  flex: 1;
  display: flex;
  justify-content: space-between;
  align-items: center;
  gap: 0.5rem;
  width: 100%;
  min-height: 2rem;
}

.station small { white-space: nowrap; }
.station[aria-current="true"] .station-name { font-weight: 650; color: var(--primary-text); }

.station-list :global(li:has([aria-current="true"])) {
  border-radius: 8px;
  background: color-mix(in srgb, var(--primary) 11%, var(--card));
}

@media (width < 70rem) { .editor { grid-template-columns: minmax(0, 1fr); } }
