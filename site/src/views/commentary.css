.commentary {
  align-content: center;
  padding: 0.45rem 0.75rem;
  border-radius: 8px;
  background: color-mix(in srgb, var(--watermark) 10%, transparent);
  transition: background-color 0.3s;
}

.is-held { background: color-mix(in srgb, var(--silence) 22%, transparent); }

/* There's room for the longest sentence, so that the switches below don't move as it changes. */
@media (max-width: 1199px) { .commentary { min-height: calc(2lh + 0.9rem); } }
@media (max-width: 699px) { .commentary { min-height: calc(3lh + 0.9rem); font-size: 0.8rem; } }
