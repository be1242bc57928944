.figures {
  display: grid;
  grid-template-columns: repeat(auto-fit, minmax(10rem, 1fr));
  gap: 0.75rem 1rem;
  margin: 0;
}

.figures > div { padding-inline-start: 0.75rem; border-inline-start: 3px solid var(--tone); }

dd { margin: 0; }
dt, .note { color: var(--muted-foreground); font-size: 0.8rem; font-weight: 400; }
.figure { font-size: 1.3rem; font-weight: 600; line-height: 1.25; }

/* A phone has room for the figures, but not for their notes. */
@media (max-width: 699px) {
  .figures { grid-template-columns: repeat(3, minmax(0, 1fr)); gap: 0.5rem; }
  .figures > div { padding-inline-start: 0.4rem; }
  dt { font-size: 0.72rem; }
  .figure { font-size: 1.05rem; }
  .note { display: none; }
}

@media (forced-colors: active) {
  .figures > div { forced-color-adjust: none; }
  dt, dd { forced-color-adjust: auto; }
}
