section { scroll-margin: 1rem; }
hgroup p, small { color: var(--muted-foreground); }
.pair { align-items: start; column-gap: 2rem; }
.rows { display: grid; grid-template-columns: minmax(0, 1fr); gap: 0.5rem; }
