.portions { --columns: minmax(0, 2fr) minmax(0, 1.3fr) minmax(0, 1.1fr) minmax(0, 1fr) }
.pieces { --columns: minmax(0, 1fr) 4.5rem }

/* On a phone, a solution takes two lines, with its numbers on the second. */
@media (max-width: 40rem) {
  .portions { --columns: minmax(0, 3fr) minmax(0, 2fr) }
  .portions :global(.headings) { display: none }
  .portions :global(.fields-row) { margin-bottom: 0.6rem }
  .portions :global(.fields-row > :is(select, button)) { grid-row: 1 }
  .portions :global(.input ~ .input) { grid-column: 2 / -1 }
}
