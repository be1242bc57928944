@import "stet/look";
@import "./marks.css";

@palette { color: #0f766e; gray: cool }

/* Each of these colors means the same thing everywhere on the page. */
:root {
  --final: light-dark(#0f8578, #2cb9a8);
  --provisional: light-dark(#9ed5cd, #24605b);
  --watermark: light-dark(#1d5fd6, #74a9ff);
  --late: light-dark(#c94f0a, #ff9a4d);
  --copy: light-dark(#8b3fd9, #c49bff);
  --silence: light-dark(#e3a800, #e8c04a);
  --missing: light-dark(#7b8794, #8793a1);
  --as-read: light-dark(#c3cad2, #4a535e);
  --since: light-dark(#3d4b5c, #c9d3df);
  --hatching: repeating-linear-gradient(135deg, var(--missing) 0 1px, transparent 1px 4px);
  --font-clock: ui-monospace, "SF Mono", Menlo, Consolas, "DejaVu Sans Mono", monospace;
}

/* An element with one of these classes has that color as its `--tone`, for its own rules to use. */
.final { --tone: var(--final); }
.provisional { --tone: var(--provisional); }
.watermark { --tone: var(--watermark); }
.late { --tone: var(--late); }
.copy { --tone: var(--copy); }
.missing { --tone: var(--missing); }
.as-read { --tone: var(--as-read); }
.since { --tone: var(--since); }

/* A high-contrast theme takes away backgrounds and recolors borders. So each view keeps its marks'
   colors with `forced-color-adjust: none`, and these make the faint ones stand out. */
@media (forced-colors: active) {
  :root {
    --final: light-dark(#00524a, #6ff5e0);
    --provisional: light-dark(#2b998b, #23897d);
    --silence: light-dark(#946c00, #e8c04a);
    --missing: light-dark(#4b5563, #b4bec9);
    --as-read: light-dark(#848d97, #77828e);
    --since: CanvasText;
    --hatching: repeating-linear-gradient(135deg, var(--missing) 0 1.5px, transparent 1.5px 4px);
  }

  /* The look fades what's disabled, which makes it hard to read. */
  button:disabled { border: 1px dashed GrayText; color: GrayText; opacity: 1; }

  /* The look's border would touch a link's letters. */
  button.link { border: 0; }
}

html, body { background: light-dark(#f3f5f7, #0e1114); font-variant-numeric: tabular-nums; }

main {
  display: grid;
  grid-template-columns: minmax(0, 1fr);
  gap: 1rem;
  max-width: 90rem;
  margin-inline: auto;
  padding: 1rem clamp(0.6rem, 2vw, 1.5rem) 3rem;
}

.panel {
  display: grid;
  grid-template-columns: minmax(0, 1fr);
  align-content: start;
  gap: 0.75rem;
  padding: clamp(0.7rem, 2vw, 1rem);
  border: 1px solid var(--border);
  border-radius: 12px;
  background: var(--card);
}

.panel h2 { margin: 0; font-size: 1.05rem; }
.panel p { margin: 0; }

.pair { display: grid; grid-template-columns: minmax(0, 4fr) minmax(0, 3fr); gap: 1rem; }
@media (max-width: 1239px) { .pair { grid-template-columns: minmax(0, 1fr); } }

.gain { color: var(--late); font-weight: 600; }
