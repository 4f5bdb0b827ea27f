.walk-table :global(th), .walk-table :global(td) { height: auto; padding: 2px 8px; font-size: 0.85rem; text-align: center }
.walk-table :global(.stars) { justify-content: center }

@media (max-width: 560px) {
  .walk-table :global(th), .walk-table :global(td) { padding: 2px; font-size: 0.7rem; white-space: normal }
}
