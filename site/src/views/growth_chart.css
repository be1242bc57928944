.growth { display: flex; flex: 1; flex-direction: column; gap: 0.25rem; margin: 0; }
svg { flex: 1 0 7rem; width: 100%; contain: size; border-bottom: 1px solid var(--border); }
figcaption { display: flex; justify-content: space-between; margin: 0; color: var(--muted-foreground); font-size: 0.72rem; }

g { clip-path: url(#under-total); }
.before-final { fill: var(--provisional); }
.reported { fill: var(--final); }
.added { fill: var(--late); }
