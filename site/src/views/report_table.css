.report :global(table) { font-size: 0.82rem; }
.report :global(tr) { --row-background: var(--card); }
.report :global(tr:has([aria-current="true"])) { --row-background: color-mix(in srgb, var(--final) 12%, var(--card)); }
[aria-current="true"] { font-weight: 700; }

.total { display: inline-grid; grid-template-columns: 1fr auto; align-items: center; gap: 0.25rem 0.5rem; }
.total :global(.lacking) { grid-column: 1 / -1; font-size: 0.75rem; }
.badge { justify-content: center; min-width: 5.2rem; }

@media (min-width: 700px) { .report :global(:is(td, th)) { height: 2.2rem; padding: 0.3rem 0.5rem; } }
