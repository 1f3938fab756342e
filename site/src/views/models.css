.panel.model-bar { display: flex; flex-wrap: wrap; align-items: center; gap: 0.75rem; padding-block: 0.8rem; }
label { display: flex; align-items: center; gap: 0.75rem; min-width: 0; white-space: nowrap; }
select { width: auto; min-width: 0; max-width: 20rem; font-weight: 600; }
.manage { margin-left: auto; }
.model-row { display: grid; grid-template-columns: minmax(0, 1fr) auto; gap: 0.5rem; }

@media (width < 44rem) {
  label { flex: 1 1 35%; flex-direction: column; align-items: stretch; gap: 0.25rem; }
  select { width: 100%; }
  .model-bar .icon { align-self: end; }
  .manage { flex-basis: 100%; }
}
