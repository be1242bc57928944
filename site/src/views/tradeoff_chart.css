.series-0 { --tone: light-dark(#c2306b, #ff8ab8); }
.series-1 { --tone: light-dark(#0b7cb0, #5cc4f2); }
.series-2 { --tone: light-dark(#5f8210, #b0d65a); }

.key { display: flex; flex-wrap: wrap; gap: 0.2rem 1rem; font-size: 0.78rem; }
.key .axis-title { margin-inline-end: auto; }
.axis-title { color: var(--muted-foreground); font-size: 0.78rem; }
.across { text-align: center; }
.series-name::before { content: ""; display: inline-block; width: 1rem; margin: 0.25em 0.35rem 0.25em 0; border-top: 3px solid var(--tone); }

.plot { position: relative; contain: layout size; height: 15rem; margin: 0.25rem 1.25rem 1rem 2.5rem; }
.error-mark, .delay-mark { position: absolute; color: var(--muted-foreground); font-size: 0.72rem; }
.error-mark { inset-inline: 0; border-top: 1px solid var(--border); }
.error-mark span { position: absolute; right: calc(100% + 0.5rem); translate: 0 -50%; }
.delay-mark { inset-block: 0; border-left: 1px solid var(--border); }
.delay-mark span { position: absolute; top: calc(100% + 0.4rem); translate: -50%; white-space: nowrap; }

svg { position: absolute; inset: 0; width: 100%; height: 100%; overflow: visible; pointer-events: none; }
polyline { fill: none; stroke: var(--tone); stroke-width: 1.5; opacity: 0.55; vector-effect: non-scaling-stroke; }
.is-chosen polyline { stroke-width: 2.5; opacity: 1; }

/* The button is larger than its dot, so that it's easy to hit. It has no translate or z-index of its
   own, so that every dot can lie above every button. */
.choice {
  position: absolute;
  width: 22px;
  height: 22px;
  min-height: 0;
  margin: -11px;
  padding: 0;
  border-radius: 50%;
  background: none;
}

.choice::after { content: ""; position: absolute; z-index: 1; inset: 7px; border-radius: 50%; background: var(--tone); }
.is-chosen .choice::after, .plot .actual { z-index: 2; }
.choice:hover { box-shadow: inset 0 0 0 2px var(--tone); }
.choice[aria-pressed="true"], .ring { box-shadow: inset 0 0 0 2px var(--foreground); }
.actual { width: 9px; height: 9px; background: var(--foreground); rotate: 45deg; }
.plot .actual { position: absolute; translate: -50% -50%; pointer-events: none; }

.readout { display: grid; gap: 0.2rem; margin: 0; padding: 0.6rem 0 0; border-top: 1px solid var(--border); list-style: none; }
.readout li { display: grid; grid-template-columns: 1.6rem 1fr; align-items: center; margin: 0; }
.readout .actual { margin-left: 3px; }
.ring { width: 15px; height: 15px; border-radius: 50%; }

@media (max-width: 699px) {
  .key .axis-title { order: 1; width: 100%; }
  .readout b { display: block; }
}

/* "Still to come" takes a third line here. Its room is kept, so that the page below doesn't jump. */
@media (max-width: 519px) {
  .readout span { min-height: 3lh; }
}

@media (forced-colors: active) {
  .series-name::before, .choice, .actual, .ring { forced-color-adjust: none; }
  .choice { border: 0; }
  polyline { opacity: 1; }
  .error-mark { border-top-style: dotted; }
  .delay-mark { border-left-style: dotted; }
}
