.checklists { display: grid; grid-template-columns: 2fr 1fr; gap: 1.5rem; align-items: start; }
section { display: grid; gap: 0.75rem; }
h2 { font-size: 1rem; }
h3 { font-size: 1.1rem; }

article { gap: 0.25rem; padding: 0.9rem 1.1rem; }
header { display: flex; justify-content: space-between; align-items: center; gap: 0.5rem; }

/* All done has a column to itself, so that its going doesn't move another card under the finger. */
article header { display: grid; grid-template-columns: minmax(0, 1fr) 5.5rem; row-gap: 0.2rem; }
article header > * { grid-column: 1; }
article header .badge { justify-self: start; }
article header button { grid-area: 1 / 2 / span 2; min-height: 2.75rem; }

.changing { border-left: 5px solid var(--empty); }
.blocking { border-left: 5px solid var(--held); }
.ready { border-left: 5px solid #2fb563; }

/* Its height is fixed, so that the steps don't move from under a finger as setters come and go. */
.staffing { display: flex; flex-wrap: wrap; align-items: center; gap: 0 0.75rem; min-height: 2.25rem; }

.phases { display: grid; column-gap: 1.5rem; }
.in-gap .phases { grid-template-columns: 2fr 3fr; }
.phases > :only-child { grid-column: 1 / -1; }

label {
  display: flex;
  align-items: center;
  gap: 0.7rem;
  width: auto;
  margin-inline: -0.5rem;
  padding: 0.4rem 0.5rem;
  border-radius: 8px;
  opacity: 1;
}

label:has(:enabled):hover { background: var(--muted); cursor: pointer; }
input { flex: none; width: 1.35rem; height: 1.35rem; margin: 0; }

/* A step that gets the focus scrolls clear of the controls, which stay at the top of the window. */
label, input, article, button, .staffing :global(button) { scroll-margin-top: 15rem; }

.done, .waiting { color: var(--muted-foreground); }
.done :global(.title) { text-decoration: line-through; }

.locked {
  display: flex;
  align-items: center;
  gap: 0.5rem;
  margin-top: 0.25rem;
  font-size: 0.85rem;
  color: var(--muted-foreground);
}

@media (width < 64rem) { .checklists { grid-template-columns: 1fr; } }
@media (width < 44rem) { .in-gap .phases { grid-template-columns: 1fr; } }
