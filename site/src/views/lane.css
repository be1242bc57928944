.lane { position: relative; display: grid; min-height: 2.6rem; border-top: 1px solid var(--border); }
i { position: absolute; }
.minute-line { inset-block: 0; border-left: 1px solid var(--border); }

/* This runs from the store's newest message to the clock. */
.unheard { inset-block: 3px; border-radius: 3px; background: color-mix(in srgb, var(--silence) 30%, transparent); }
.unheard.is-idle { background: color-mix(in srgb, var(--missing) 20%, transparent); }

.dot { width: 8px; height: 8px; border-radius: 50%; translate: -50% -50%; }
.on_the_way { border: 1.5px solid var(--muted-foreground); background: var(--card); }
.on_time { background: var(--final); }
.late { border-radius: 1px; background: var(--late); rotate: 45deg; }
.copied { outline: 1.5px solid var(--copy); outline-offset: 1.5px; }

.wire { position: absolute; contain: layout size; top: 50%; right: 0; border-top: 2px solid var(--provisional); }
.wire.is-cut { border-top: 2px dotted var(--destructive); }
.packet { top: -1px; width: 8px; height: 8px; border-radius: 50%; background: var(--final); translate: 50% -50%; }
.packet.copy { background: var(--copy); }
.packet.heartbeat { width: 2px; height: 10px; border-radius: 1px; background: var(--watermark); }

@media (prefers-reduced-motion: no-preference) {
  .late { animation: land 0.7s ease-out; }
}

@keyframes land { from { scale: 2.6; } }

@media (forced-colors: active) {
  .unheard, .dot, .wire { forced-color-adjust: none; }
  .on_the_way { border-color: CanvasText; }
  .copied { outline-width: 2px; }
  .minute-line { border-left-style: dotted; }
  .unheard { border: 1px solid var(--silence); }
  .unheard.is-idle { border: 1px dashed var(--missing); }
}
