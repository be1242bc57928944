.report :global(table) { font-size: 0.82rem; }
.report :global(tr) { --row-background: var(--card); }
.report :global(tr:has([aria-current="true"])) { --row-background: color-mix(in srgb, var(--final) 12%, var(--card)); }
.row-link { color: var(--primary-text); text-decoration: underline; }
.row-link[aria-current="true"] { color: inherit; font-weight: 700; text-decoration: none; }

.total { display: flex; flex-wrap: wrap; align-items: center; gap: 0.25rem 0.4rem; }
.total b { white-space: nowrap; }
.total :global(.lacking) { flex-basis: 100%; grid-column: 1 / -1; font-size: 0.75rem; line-height: 1.3; }

/* In columns, the totals line up whatever their states are. */
@media (min-width: 700px) {
  .report :global(:is(td, th)) { height: 2.2rem; padding: 0.3rem 0.5rem; }
  .total { display: inline-grid; grid-template-columns: 1fr 5.2rem; }
  .badge { justify-content: center; width: 100%; }
}

/* The look puts the picked row's name on the theme's highlight. */
@media (forced-colors: active) { .row-link[aria-current="true"] { color: HighlightText; } }
