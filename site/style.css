@import "stet/look";

@palette { color: #1f63d6; gray: cool }

:root {
  --radius: 10px;
  --font-size: 15px;
  --gutter: clamp(0.75rem, 3vw, 2rem);

  /* These mean the same in every drawing and chart. */
  --old: #c3ccd9;
  --empty: #ffc23d;
  --held: #e5484d;
  --new: #4c9aff;
}

html, body { background: light-dark(#f1f4f9, #090d15); }
h1, h2, h3, h4, p { margin: 0; }

h2 { font-size: 1.15rem; }
hgroup p { color: var(--muted-foreground); }

.top-bar {
  display: flex;
  align-items: center;
  gap: clamp(0.75rem, 4vw, 3rem);
  padding-inline: calc(max(0px, 50% - 41rem) + var(--gutter));
  border-bottom: 1px solid var(--border);
  background: var(--card);
}

.top-bar strong { display: flex; align-items: center; gap: 0.4rem; font-size: 1.1rem; }
.top-bar strong svg { width: 1.5rem; height: 1.5rem; color: var(--primary-text); }
.top-bar [role="tablist"] { margin: 0; border: 0; box-shadow: none; }
.top-bar [role="tab"] { min-height: 3.25rem; }

main {
  box-sizing: border-box;
  width: 100%;
  max-width: 82rem;
  margin-inline: auto;
  padding: 1.25rem var(--gutter) 3rem;
  overflow-wrap: anywhere;
}

.screen { display: grid; grid-template-columns: minmax(0, 1fr); gap: 1rem; margin: 0; padding: 0; }

.screen-title {
  display: flex;
  flex-wrap: wrap;
  justify-content: space-between;
  align-items: center;
  gap: 0.5rem 1.5rem;
}

.screen-title button:not(.ghost, .primary) { border: 1px solid var(--border); background: var(--card); }

.panel {
  display: grid;
  grid-template-columns: minmax(0, 1fr);
  align-content: start;
  gap: 0.9rem;
  padding: 1.1rem 1.25rem;
  border: 1px solid var(--border);
  border-radius: 14px;
  background: var(--card);
}

.panel tr { --row-background: var(--card); }
.panel th { background: var(--card); }
.worksheet td { vertical-align: top; padding-block: 0.75rem; }

/* On a phone each row is a card, in which a list of steps needs the whole width. */
@media (width < 44rem) {
  .worksheet td { padding-block: 0.2rem; }
  .worksheet td.wrap { grid-column: 1 / -1; flex-basis: 100%; }
}

@media (width < 24rem) { .top-bar strong { font-size: 0; } }

.nothing {
  padding: 1.5rem;
  border: 1px dashed var(--input);
  border-radius: 14px;
  text-align: center;
  color: var(--muted-foreground);
}

.alert:has(> ul) { display: grid; gap: 0.5rem; }
.alert > ul { margin: 0; padding-inline-start: 1.25rem; }
.alert li strong { display: inline-block; }

.legend { display: flex; flex-wrap: wrap; gap: 0.25rem 1.25rem; font-size: 0.85rem; }

.legend span::before {
  content: "";
  display: inline-block;
  width: 0.7em;
  height: 0.7em;
  margin-right: 0.5em;
  border-radius: 2px;
  background: var(--key);
  print-color-adjust: exact;
}

.key-old { --key: var(--old); }
.key-gap { --key: var(--empty); }
.key-held { --key: var(--held); }
.key-new { --key: var(--new); }

@media (prefers-reduced-motion: reduce) {
  * { transition: none !important; animation: none !important; scroll-behavior: auto !important; }
}

@media print {
  html, body { background: none; }
  .top-bar, .screen-title :is(button, select) { display: none; }
  .panel, tr { break-inside: avoid; }
}
