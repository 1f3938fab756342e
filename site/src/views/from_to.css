.from-to { display: inline-grid; grid-auto-flow: column; align-items: baseline; column-gap: 0.3em; }
