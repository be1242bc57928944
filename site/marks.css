/* How the timeline's marks look. The bars, the lanes and the key all draw them by these classes, and
   their own sheets only place them, so a mark and its key can't come to differ. */

/* This is a part of a bar. Its color is its tone, from style.css. */
.fill { background-color: var(--tone); }
.fill.missing { background: var(--hatching); }

/* A sale's dot has its fate as a class. */
.dot { width: 8px; height: 8px; border-radius: 50%; }
.dot.on_the_way { border: 1.5px solid var(--muted-foreground); }
.dot.on_time { background: var(--final); }
.dot.late { border-radius: 1px; background: var(--late); rotate: 45deg; }
.dot.copied { outline: 1.5px solid var(--copy); outline-offset: 1.5px; }

/* This shades the time for which there's no news from a store. */
.unheard { background: color-mix(in srgb, var(--silence) 30%, transparent); }
.unheard.is-idle { background: color-mix(in srgb, var(--missing) 20%, transparent); }

/* A packet is a message on a store's line. */
.wire, .packet { --wire: var(--provisional); }
.wire { border-top: 2px solid var(--wire); }
.wire.is-cut { border-top: 2px dotted var(--destructive); }
.packet { --tone: var(--final); width: 8px; height: 8px; border-radius: 50%; background: var(--tone); }
.packet.copy { --tone: var(--copy); }
.packet.heartbeat { --tone: var(--watermark); width: 2px; height: 10px; border-radius: 1px; }

/* The key has no line to put a packet on, so there it brings a piece of one. */
.packet.with-wire {
  width: 16px;
  border-radius: 0;
  background:
    radial-gradient(circle, var(--tone) 3.5px, transparent 4.5px),
    linear-gradient(var(--wire) 0 0) center / 100% 2px no-repeat;
}

@media (forced-colors: active) {
  .fill, .dot, .unheard, .wire, .packet { forced-color-adjust: none; }
  .dot.on_the_way { border-color: CanvasText; }
  .dot.copied { outline-width: 2px; }
  .unheard { border: 1px solid var(--silence); }
  .unheard.is-idle { border: 1px dashed var(--missing); }
}
