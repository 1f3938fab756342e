.totals { display: flex; flex-wrap: wrap; gap: 1rem; margin: 0; }
.totals .panel { flex: 1 1 9rem; gap: 0; }
dt { font-weight: 400; }
dd { margin: 0; }
.figure { font-size: 1.8rem; font-weight: 650; }
.delays { display: grid; gap: 0.25rem; margin: 0; padding: 0; list-style: none; }
.delays li { margin: 0; }
select { width: auto; max-width: 100%; }
