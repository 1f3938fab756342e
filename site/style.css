@import "stet/look";

@palette { color: #1f63d6; gray: cool }

:root {
  --radius: 10px;
  --font-size: 15px;

  /* These mean the same in every drawing and chart. */
  --old: #c3ccd9;
  --empty: #ffc23d;
  --held: #e5484d;
  --new: #4c9aff;
}

html, body { background: light-dark(#f1f4f9, #090d15); }
h1, h2, h3, h4, p { margin: 0; }

main {
  box-sizing: border-box;
  width: 100%;
  max-width: 82rem;
  margin-inline: auto;
  padding: 1.5rem clamp(0.75rem, 3vw, 2rem) 3rem;
  overflow-wrap: anywhere;
}

.screen { display: grid; grid-template-columns: minmax(0, 1fr); gap: 1rem; align-content: start; }

.screen-title {
  display: flex;
  flex-wrap: wrap;
  justify-content: space-between;
  align-items: center;
  gap: 0.5rem 1.5rem;
}

.panel {
  display: grid;
  grid-template-columns: minmax(0, 1fr);
  align-content: start;
  gap: 0.9rem;
  padding: 1.1rem 1.25rem;
  border: 1px solid var(--border);
  border-radius: 14px;
  background: var(--card);
}

.nothing {
  padding: 1.5rem;
  border: 1px dashed var(--input);
  border-radius: 14px;
  text-align: center;
  color: var(--muted-foreground);
}

.legend { display: flex; flex-wrap: wrap; gap: 0.25rem 1.25rem; font-size: 0.85rem; }

.legend span::before {
  content: "";
  display: inline-block;
  width: 0.7em;
  height: 0.7em;
  margin-right: 0.5em;
  border-radius: 2px;
  background: var(--key);
  print-color-adjust: exact;
}

.key-old { --key: var(--old); }
.key-gap { --key: var(--empty); }
.key-held { --key: var(--held); }
.key-new { --key: var(--new); }

@media (prefers-reduced-motion: reduce) {
  * { transition: none !important; animation: none !important; scroll-behavior: auto !important; }
}
