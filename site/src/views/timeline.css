.timeline { display: grid; grid-template-columns: minmax(0, 1fr) 15rem; }
.store-row { display: grid; grid-column: 1 / -1; grid-template-columns: subgrid; }

/* On a narrow screen a store's switch is above its lane, and otherwise it's at the end of its line. */
@media (min-width: 900px) {
  .store-row > :global(label) { order: 1; }
}

@media (max-width: 899px) { .timeline { grid-template-columns: minmax(0, 1fr); } }
