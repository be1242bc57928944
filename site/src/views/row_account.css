section { display: grid; grid-template-columns: minmax(0, 1fr); align-content: start; gap: 0.6rem; }
h3 { margin: 0; font-size: 0.95rem; }

figure { display: grid; margin: 0; }
.labels, figcaption { margin: 0.15rem 0; color: var(--muted-foreground); font-size: 0.72rem; }
.labels { display: flex; justify-content: space-between; }
svg { width: 100%; height: 2.8rem; }
.is-flat { margin-bottom: -1.4rem; }
rect { fill: var(--tone); }
rect.added { fill: var(--missing); }
polygon { fill: color-mix(in srgb, var(--missing) 18%, transparent); }
.parts { display: flex; gap: 2px; height: 1.4rem; }
.parts i { min-width: 2px; background: var(--tone); }

.most-changed { display: flex; flex-wrap: wrap; gap: 0.3rem 0.4rem; }
.most-changed > span { flex-basis: 100%; color: var(--muted-foreground); font-size: 0.8rem; }
footer { display: flex; justify-content: end; margin-top: 0.25rem; }

@media (forced-colors: active) {
  .parts { forced-color-adjust: none; }
  polygon { stroke: var(--missing); vector-effect: non-scaling-stroke; }
}
