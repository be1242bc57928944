.legend { display: grid; align-content: end; gap: 0.6rem; padding: 0 0 0.6rem 0.6rem; }
ul { display: grid; gap: 0.1rem; margin: 0; padding: 0; list-style: none; }
li { display: flex; align-items: center; gap: 0.5rem; margin: 0; color: var(--muted-foreground); font-size: 0.78rem; line-height: 1.25; }

.swatch { width: 0.75rem; height: 0.75rem; border-radius: 2px; }
.provisional { background: var(--provisional); }
.final { background: var(--final); }
.late { background: var(--late); }
.missing { background: var(--hatching); }
.unheard { background: color-mix(in srgb, var(--silence) 30%, transparent); }

i { flex: none; }
.dot { width: 8px; height: 8px; margin: 2px; border-radius: 50%; }
.dot.late { border-radius: 1px; rotate: 45deg; }
.on-the-way { border: 1.5px solid var(--muted-foreground); }
.copied { outline: 1.5px solid var(--copy); outline-offset: 1.5px; }
.traveling {
  width: 16px;
  height: 8px;
  margin-inline: -2px;
  background:
    radial-gradient(circle, var(--tone) 3.5px, transparent 4.5px),
    linear-gradient(var(--provisional) 0 0) center / 100% 2px no-repeat;
}
.sale { --tone: var(--final); }
.copy { --tone: var(--copy); }
.heartbeat { width: 2px; height: 10px; margin-inline: 5px; border-radius: 1px; background: var(--watermark); }

@media (max-width: 899px) {
  .legend { order: 1; grid-template-columns: 1fr 1fr; align-items: start; padding: 0.75rem 0 0; }
}

@media (forced-colors: active) {
  i { forced-color-adjust: none; }
  .on-the-way { border-color: CanvasText; }
  .copied { outline-width: 2px; }
  .unheard { border: 1px solid var(--silence); }
}
