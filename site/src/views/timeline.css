.timeline { display: grid; grid-template-columns: minmax(0, 1fr) 19rem; }

.legend { display: grid; align-content: end; gap: 0.6rem; padding: 0 0 0.6rem 5.75rem; }
ul { display: grid; gap: 0.1rem; margin: 0; padding: 0; list-style: none; }
li { display: flex; align-items: center; gap: 0.5rem; margin: 0; color: var(--muted-foreground); font-size: 0.78rem; }

.swatch { width: 0.75rem; height: 0.75rem; border-radius: 2px; }
.provisional { background: var(--provisional); }
.final { background: var(--final); }
.late { background: var(--late); }
.missing { background: var(--hatching); }

@media (max-width: 899px) {
  .timeline { grid-template-columns: minmax(0, 1fr); }
  .legend { order: 1; grid-template-columns: 1fr 1fr; align-items: start; padding: 0.75rem 0 0; }
}
