.controls { display: flex; flex-wrap: wrap; gap: 0.75rem 2rem; }
.controls > * { display: grid; grid-template-rows: auto 1fr; align-items: center; gap: 0.25rem; }
.controls > label { flex: 1 1 13rem; }
span { color: var(--muted-foreground); font-size: 0.8rem; font-weight: 400; }
b { float: right; color: var(--foreground); }
input { width: 100%; margin: 0; }
.segmented { justify-self: start; }
.row { --gap: 0.4rem; }

/* On a phone the timeline comes first, so that it's on the first screen. */
@media (max-width: 699px) { .controls { order: 1; } }
