.portions { --columns: minmax(0, 2fr) minmax(0, 1.3fr) minmax(0, 1.1fr) minmax(0, 1fr) }
.pieces { --columns: minmax(0, 1fr) 6rem }

/* On a phone, a solution's chemical has a line to itself. */
@media (max-width: 40rem) {
  .portions { --columns: minmax(0, 1.3fr) minmax(0, 1.1fr) minmax(0, 1fr) }
  .portions :global(.headings) { display: none }
  .what { grid-column: 1 / -1; margin-top: 0.4rem }
  .input { padding-inline: 0.4rem; gap: 0.1rem; font-size: 0.85rem }
}
