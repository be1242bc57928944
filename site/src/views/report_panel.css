section { scroll-margin: 1rem; }
hgroup p { color: var(--muted-foreground); }
