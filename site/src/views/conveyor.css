figure {
  margin: 0;
  border-radius: 16px;
  overflow: hidden;
  color: #e6ebf2;
  background: linear-gradient(#0f1829, #1b2942);
}

figcaption { padding: 0.6rem 1.25rem; background: #0c1422; }
ol { margin: 0; padding: 0; list-style: none; }
li { margin: 0; }

#conveyor { overflow-x: auto; scroll-behavior: smooth; outline-offset: -3px; }

.track {
  --place: calc(100% / var(--places));
  --slide: 0.6s ease-in-out;
  position: relative;
  padding: 1.25rem 0 40px;
  overflow: hidden;
}

.stations { display: flex; padding-inline: var(--place); }

.gantry {
  --lamp: #46556e;
  flex: 1 1 0;
  min-width: 0;
  display: flex;
  flex-direction: column;
  align-items: center;
  justify-content: end;
  text-align: center;
}

.gantry strong { padding-inline: 2px; font-size: 14px; line-height: 1.2; hyphens: auto; }
.gantry small { margin-bottom: 4px; color: #a3b1c6; }
.gantry > svg { display: block; width: 96px; overflow: visible; }
.gantry path, .gate { transition: fill 0.3s, opacity 0.3s; }

.post { height: 22px; }
.post span { display: flex; align-items: center; gap: 4px; padding-inline: 8px; border-radius: 11px; font-size: 12px; line-height: 20px; font-weight: 700; }
.setter { border: 1px solid; background: #e6ebf2; color: #0f1829; }
.waiting { border: 1px dashed; color: var(--lamp); }
.free { margin-inline-start: auto; font-size: inherit; color: inherit; }

.changing { --lamp: #ffc23d; }
.blocking { --lamp: #ff7a70; }
.ready { --lamp: #4ade80; }
.running_new { --lamp: #4c9aff; }

.steel { fill: none; stroke: #3a4a66; stroke-width: 5; }
.lamp, .tool, .light { fill: var(--lamp); }
.light, .gate { opacity: 0; }
.gate { stroke: #fff; stroke-width: 7; }
.stripes { stroke: #f0443a; stroke-dasharray: 10; }
.blocking .gate { opacity: 1; }

:is(.changing, .blocking, .ready) small { color: var(--lamp); font-weight: 600; }
:is(.changing, .blocking, .ready) .lamp { filter: drop-shadow(0 0 7px var(--lamp)); }
:is(.changing, .blocking, .ready) .light { opacity: 0.17; }

.unit {
  position: absolute;
  left: 0;
  bottom: 10px;
  width: var(--place);
  display: grid;
  justify-items: center;
  gap: 26px;
  transition: translate var(--slide);
}

.unit span { padding-inline: 9px; border-radius: 10px; font-size: 12px; line-height: 20px; color: #93a1b5; }
.last-old span { background: #e6ebf2; color: #0f1829; font-weight: 700; }
.first-new span { background: #4c9aff; color: #0f1829; font-weight: 700; }

.vacant {
  width: 64px;
  height: 8px;
  border-radius: 2px;
  background: repeating-linear-gradient(135deg, #ffc23d 0 6px, #1b2942 6px 12px);
}

.belt {
  height: 16px;
  border-block: 2px solid #56678a;
  background: radial-gradient(circle, #56678a 3px, transparent 4px) #0c1422;
  background-size: 20px 12px;
  background-position-x: calc(var(--moves) * 120px);
  transition: background-position-x var(--slide);
}
