.tally { display: flex; gap: 1.5rem; margin: 0; }
.tally div { display: flex; align-items: baseline; gap: 0.5rem; }
.tally dt { color: var(--muted-foreground); font-weight: 400; }
.tally dd { margin: 0; font-size: 1.3rem; font-weight: 650; font-variant-numeric: tabular-nums; }

.panel.controls {
  position: sticky;
  top: 0.5rem;
  z-index: 1;
  display: flex;
  flex-wrap: wrap;
  align-items: center;
  gap: 0.6rem;
  padding-block: 0.8rem;
  box-shadow: 0 4px 16px #0f182914;
}

.confirmation {
  flex-basis: 100%;
  align-items: center;
  padding-block: 0.3rem 0.8rem;
  border-bottom: 1px solid var(--border);
  font-size: 1.1rem;
  font-weight: 600;
}

.confirmation input { flex: none; width: 1.35rem; height: 1.35rem; margin: 0; }

.prompt { flex: 1 1 19rem; }
.prompt strong { font-size: 1.1rem; }
p { color: var(--muted-foreground); }
.big { min-width: 10.5rem; min-height: 3rem; font-size: 1.05rem; }
.holding { background: #c92f35; border-color: #c92f35; color: white; }

.briefing {
  display: grid;
  grid-template-columns: repeat(auto-fit, minmax(15rem, 1fr));
  gap: 1rem;
  margin: 0;
  padding: 0;
}

.briefing li { gap: 0.4rem; margin: 0; }
.briefing h2 { display: flex; align-items: center; gap: 0.6rem; font-size: 1.05rem; }
.briefing :global(svg) { color: var(--primary-text); }

@media (width < 44rem) {
  .big { flex: 1 0 auto; min-width: 8.5rem; }

  /* The words change at each beat, and the button mustn't move from under a thumb. */
  .prompt { flex-basis: 100%; min-height: 4.6rem; }
}
