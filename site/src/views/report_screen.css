.totals { display: grid; grid-template-columns: repeat(auto-fit, minmax(10rem, 1fr)); gap: 1rem; margin: 0; }
.totals .panel { gap: 0; }
dt { font-weight: 400; }
dd { margin: 0; }
.figure { font-size: 1.8rem; font-weight: 650; }
.delays { display: grid; gap: 0.25rem; margin: 0; padding: 0; list-style: none; }
.delays li { margin: 0; }
select { width: auto; max-width: 100%; }
