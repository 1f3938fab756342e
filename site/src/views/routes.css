ol { display: grid; gap: 0.25rem; width: 100%; max-width: 32rem; margin: 0; padding: 0; }
li { display: flex; flex-wrap: wrap; column-gap: 1rem; margin: 0; break-inside: avoid; }
li :first-child { flex-basis: 11rem; font-weight: 600; }
