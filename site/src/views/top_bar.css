.top-bar {
  display: flex;
  flex-wrap: wrap;
  align-items: center;
  justify-content: space-between;
  gap: 0.75rem 1.5rem;
}

h1 { margin: 0; font-size: 1.5rem; letter-spacing: -0.02em; }
hgroup p { max-width: 25rem; margin: 0; color: var(--muted-foreground); }
.row { --gap: 0.4rem; }
.clock { margin-inline-end: 0.5rem; font: 600 1.45rem var(--font-clock); }
.play { min-width: 5.75rem; }
.ghost { padding-inline: 0.5rem; }

@media (max-width: 699px) {
  .ghost { border: 1px solid var(--border); font-size: 0.78rem; }
  .ghost :global(svg) { display: none; }
}
