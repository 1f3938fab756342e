ol { display: grid; gap: 0.25rem; width: 100%; max-width: 32rem; margin: 0; padding: 0; }
li { display: grid; grid-template-columns: 1fr 2fr; gap: 1rem; margin: 0; break-inside: avoid; }
