header { display: flex; flex-wrap: wrap; align-items: center; justify-content: space-between; gap: 0.5rem; }
section :global(table) { font-size: 0.82rem; }
@media (min-width: 700px) { section :global(:is(td, th)) { height: 2.2rem; padding: 0 0.5rem; } }
section :global(tr) { --row-background: var(--card); }
section :global(.badge.warning) { color: var(--late); }

@media (forced-colors: active) {
  section :global([aria-current="page"]) { background: Highlight; color: HighlightText; }
}
