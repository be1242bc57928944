.track { position: relative; contain: strict; container-type: size; mask: linear-gradient(90deg, transparent, #000 1.5rem); }
.strip { position: absolute; inset: 0; contain: layout size; will-change: translate; }

/* This is the time between the watermark and the clock, for which sales are still expected. */
.waiting {
  position: absolute;
  top: 0;
  height: var(--line-length, 100%);
  border-left: 2px solid var(--watermark);
  border-right: 1px solid var(--muted-foreground);
  background: color-mix(in srgb, var(--watermark) 9%, transparent);
}

/* Where its two lines stop short, the shading goes on to the bottom of the track. */
.waiting::after { content: ""; position: absolute; inset: 100% -1px calc(100% - 100cqh) -2px; background: inherit; }

.flags { display: flex; height: 1.35rem; contain: layout size; justify-content: space-between; font-size: 0.75rem; font-weight: 600; }
.flags span { padding: 0.1rem 0.5rem; color: var(--card); white-space: nowrap; }
.watermark-flag { display: flex; justify-content: end; min-width: fit-content; translate: 2px; }
.watermark-flag span { border-radius: 6px 6px 0 6px; background: var(--watermark); }
.now-flag { display: flex; translate: -1px; }
.now-flag span { border-radius: 6px 6px 6px 0; background: var(--muted-foreground); }

@media (forced-colors: active) { .waiting, .flags { forced-color-adjust: none; } }
