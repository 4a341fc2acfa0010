/* The tables have the same columns, so that they read as one. */
@media (min-width: 48rem), print {
  .order :global(th) { width: 12.5% }
  .order :global(th:first-child) { width: 31% }
  .order :global(th:nth-child(4)) { width: 19% }
}

@media print {
  .order :global(th svg) { display: none }
  .order :global(td) { height: auto; padding-block: 0.2rem }
}

.grand-total {
  display: flex;
  justify-content: space-between;
  margin: 0;
  padding-top: 0.75rem;
  border-top: 2px solid var(--foreground);
  font: 600 1.5rem var(--font-heading);
}
