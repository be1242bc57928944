.store {
  position: relative;
  display: grid;
  grid-template: "switch name badge" "switch line line" / auto 1fr auto;
  align-items: center;
  gap: 0 0.6rem;
  width: auto;
  margin: 2px 0;
  padding: 0.15rem 0.5rem;
  border: 1px solid var(--border);
  border-radius: 8px;
  background: var(--muted);
  line-height: 1.2;
  cursor: pointer;
}

.store:hover { border-color: var(--input); }
.store.is-offline { border-color: var(--destructive); background: var(--destructive-soft); }
input { grid-area: switch; margin: 0; }
strong { grid-area: name; }
small { grid-area: line; font-size: 0.72rem; white-space: nowrap; }
.badge { grid-area: badge; padding-block: 0; font-size: 0.7rem; }
