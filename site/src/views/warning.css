.lacking {
  display: flex;
  gap: 0.4em;
  padding: 0.3em 0.6em;
  border-radius: 6px;
  background: color-mix(in srgb, var(--silence) 28%, var(--card));
  font-weight: 500;
  text-align: start;
  white-space: normal;
}

.lacking :global(svg) { flex: none; height: 1lh; }
