ol { margin: 0; padding: 0; list-style: none; }
li { display: flex; align-items: baseline; gap: 0.7rem; margin: 0; padding: 0.6rem 0; }
li + li { border-top: 1px solid var(--border); }
li::before { content: ""; flex: none; width: 0.65rem; height: 0.65rem; border-radius: 2px; background: var(--tone); }
li span { flex: 1; }
b { font-size: 1.05rem; }

.late b { color: var(--late); }
li.sum { border-top: 2px solid var(--foreground); font-weight: 600; }
.sum b { font-size: 1.4rem; }

@media (forced-colors: active) { li::before { forced-color-adjust: none; } }
