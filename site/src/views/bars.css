/* The Now and Watermark lines stop above the highest place where a provisional total can be. */
.bars { height: 12.5rem; --line-length: 0.8rem; }

.minute {
  position: absolute;
  inset-block: 0;
  display: flex;
  flex-direction: column;
  align-items: stretch;
  gap: 0;
  padding: 2.1rem 0 0.3rem;
  border-left: 1px solid var(--border);
  border-radius: 0;
  font-size: 0.78rem;
  line-height: 1.25;
  text-align: center;
}

.minute:hover { background: color-mix(in srgb, var(--foreground) 4%, transparent); }
.minute[aria-pressed="true"] { background: color-mix(in srgb, var(--foreground) 7%, transparent); color: inherit; }
.minute:focus-visible { outline-offset: -2px; }

.pile { display: flex; flex: 1; flex-direction: column; justify-content: end; min-height: 0; }
.total { margin-bottom: 2px; font-weight: 600; }
.added { color: var(--late); font-size: 0.7rem; font-weight: 600; }

.part { flex: none; margin-inline: 14%; transition: height 0.25s, background-color 0.5s; }
.is-provisional .total { color: var(--muted-foreground); font-style: italic; font-weight: 400; }

.name { margin-top: 0.25rem; font-weight: 600; }
.state { color: var(--muted-foreground); font-size: 0.68rem; white-space: nowrap; }
.is-final .state { color: var(--final); }
.is-corrected .state { color: var(--late); }

@media (forced-colors: active) {
  .minute { forced-color-adjust: auto; border: 0; border-left: 1px dotted; }
  .minute[aria-pressed="true"] { border: 3px solid Highlight; padding-block: calc(2.1rem - 3px) calc(0.3rem - 3px); }
}
