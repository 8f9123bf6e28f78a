/* A run, or the green room, gives this grid a stage and a column of cards. */
.house > :global(.on-stage) { display: contents }
.house { row-gap: 1.25rem }

@media (width > 56rem) {
  .house { grid-template-rows: auto 1fr }
  .house > :global(.on-stage > :first-child) { grid-row: span 2 }
}
