.legend { display: grid; align-content: end; gap: 0.6rem; padding: 0 0 0.6rem 0.6rem; }
ul { display: grid; gap: 0.1rem; margin: 0; padding: 0; list-style: none; }
li { display: flex; align-items: center; gap: 0.5rem; margin: 0; color: var(--muted-foreground); font-size: 0.78rem; line-height: 1.25; }

/* marks.css says how the marks look. These rules only give each of them the same room. */
i { flex: none; }
.swatch { width: 0.75rem; height: 0.75rem; border-radius: 2px; }
.dot { margin: 2px; }
.with-wire { margin-inline: -2px; }
.heartbeat { margin-inline: 5px; }

@media (max-width: 899px) {
  .legend { order: 1; grid-template-columns: 1fr 1fr; align-items: start; padding: 0.75rem 0 0; }
}
