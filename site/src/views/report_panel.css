section { scroll-margin: 1rem; }
hgroup p { color: var(--muted-foreground); }
.pair { align-items: start; column-gap: 2rem; }
