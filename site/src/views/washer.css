.washer { --body: #e6ebf2; --trim: #93a1b5; display: block; width: 64px; }
.washer.new { --body: #4c9aff; --trim: #17498f; }

g { transition: opacity 0.4s 0.4s; }
.missing { opacity: 0; }

.frame { fill: color-mix(in srgb, var(--body) 18%, transparent); stroke: var(--body); stroke-width: 2.5; }
.casing { fill: var(--body); }
.feet, .control { fill: var(--trim); }
.seam { stroke: var(--trim); }
.opening { fill: #0d1524; }
.drum { fill: #66758c; }
.door { fill: #9fd4ff33; stroke: var(--trim); stroke-width: 5; }
.shine { fill: none; stroke: #fffb; stroke-width: 2; stroke-linecap: round; }
.display { fill: #b8fff1; }

.holes {
  fill: none;
  stroke: #1c2738;
  stroke-width: 2.5;
  stroke-linecap: round;
  stroke-dasharray: 0 6;
  transform-origin: 32px 46px;
}

.spinning { animation: spin 2.5s ease-in-out; }
@keyframes spin { to { rotate: 2turn; } }
