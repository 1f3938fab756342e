.timeline {
  display: grid;
  grid-template-columns: fit-content(30%) minmax(0, 1fr);
  gap: 3px 1rem;
  align-items: center;
  print-color-adjust: exact;
}

.culprit { font-weight: 650; }
.lane, .axis { display: grid; grid-template-columns: repeat(var(--beats), minmax(0, 1fr)); }
.axis { justify-items: center; white-space: nowrap; }

.lane span {
  grid-column: span var(--span);
  height: 1.6rem;
  background: linear-gradient(to left, transparent min(3px, 12%), var(--key) 0);
  background-size: calc(100% / var(--span)) 100%;
}

/* A wait is drawn along the foot of its beats, which still show whether they were held. */
.lane { position: relative; }
.key-waiting { --key: repeating-linear-gradient(135deg, #1b2942 0 2px, #fff 2px 4px); }

.lane .key-waiting {
  position: absolute;
  grid-column: var(--first) / span var(--span);
  inset: 60% min(3px, 12% / var(--span)) 0 0;
  background: var(--key);
}

/* The two models are the background here, so that the gap and its holds stand out. */
section { --old: light-dark(#d9dfe8, #454e5c); --new: light-dark(#a5cbff, #27548f); }
