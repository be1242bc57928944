.call { display: flex; flex-wrap: wrap; align-items: center; gap: 0.4rem 0.75rem; }
p { flex: 1 1 14rem; color: var(--muted-foreground); font-size: 0.85rem; }
.is-due { color: var(--foreground); font-weight: 600; }
