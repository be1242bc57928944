.guide { width: min(42rem, 100vw - 2rem); max-width: none; }
header { display: flex; align-items: center; justify-content: space-between; gap: 1rem; }
h2 { margin: 0; }
.terms { display: grid; align-items: baseline; grid-template-columns: auto 1fr; gap: 0.5rem 1rem; }
dt { color: var(--foreground); font-weight: 600; }
dt, dd { margin: 0; }
.keys { padding-top: 0.75rem; border-top: 1px solid var(--border); }
