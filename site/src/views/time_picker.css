form { display: flex; flex-flow: row wrap; align-items: center; gap: 0.4rem 0.75rem; max-width: none; }
label { display: flex; align-items: center; gap: 0.5rem; white-space: nowrap; }
label input { width: 7rem; font: 600 1rem var(--font-clock); }
[type="range"] { flex: 1 1 14rem; margin: 0; }

p { flex-basis: 100%; color: var(--muted-foreground); font-size: 0.8rem; }
[role="alert"] { color: var(--destructive); }

/* There's room for a refusal, so that the rows below don't move from under a finger. */
@media (max-width: 699px) { p { min-height: 2lh; } }
