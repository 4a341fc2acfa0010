/* A column grows to fit its figures, which wrap only between words. A name can break anywhere. */
.order :global(table) { table-layout: auto; min-width: 0 }
.order :global(td) { white-space: normal }
.order :global(td:first-child) { min-width: 7em; overflow-wrap: anywhere }

/* Where their figures allow, the tables have the same columns, so that they read as one. */
@media (min-width: 48rem), print {
  .order :global(th) { width: 12.5% }
  .order :global(th:first-child) { width: 31% }
  .order :global(th:nth-child(4)) { width: 19% }
}

/* Paper can't be scrolled, so the tables keep inside its margins, and shrink on a small sheet. */
@media print {
  .order :global(.data-table) { margin-inline: 0; padding-inline: 0 }
  .order :global(table) { font-size: min(10pt, 2vw) }
  .order :global(th svg) { display: none }
  .order :global(td) { height: auto; padding-block: 0.2rem }
}

.grand-total {
  display: flex;
  flex-wrap: wrap;
  justify-content: space-between;
  margin: 0;
  padding-top: 0.75rem;
  border-top: 2px solid var(--foreground);
  font: 600 1.5rem var(--font-heading);
}
