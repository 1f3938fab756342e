.steps { display: grid; gap: 0.55rem; width: 100%; max-width: 26rem; margin: 0; padding: 0; list-style: none; }
.steps li { margin: 0; }
.time { display: grid; justify-items: start; gap: 0.15rem; }

/* At a sheet of paper's width, the words need the icons' room. */
@media print, (40rem <= width < 54rem) { .steps :global(.kind) { display: none; } }
