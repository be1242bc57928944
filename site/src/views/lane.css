/* marks.css says how the dots, the shading and the packets look. */
.lane { position: relative; display: grid; min-height: 2.6rem; border-top: 1px solid var(--border); }
i { position: absolute; }
.minute-line { inset-block: 0; border-left: 1px solid var(--border); }

/* This runs from the store's newest message to the clock. */
.unheard { inset-block: 3px; border-radius: 3px; }

.dot { translate: -50% -50%; }

/* A hollow dot hides the shading that it lies on. */
.on_the_way { background: var(--card); }

.wire { position: absolute; contain: layout size; top: 50%; right: 0; }
.packet { top: -1px; translate: 50% -50%; }

@media (prefers-reduced-motion: no-preference) {
  .late { animation: land 0.7s ease-out; }
}

@keyframes land { from { scale: 2.6; } }

@media (forced-colors: active) { .minute-line { border-left-style: dotted; } }
