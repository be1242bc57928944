section.panel { display: flex; flex-direction: column; scroll-margin: 1rem; }
header { display: flex; align-items: center; }
h2 { flex: 1; }

.missing { padding: 0.5rem 0.75rem; border: 1px dashed var(--missing); border-radius: 8px; color: var(--muted-foreground); }
footer { display: flex; flex-wrap: wrap; align-items: center; justify-content: space-between; gap: 0.5rem; margin-top: auto; }
small { color: var(--muted-foreground); }
