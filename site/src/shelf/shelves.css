.currency { display: flex; align-items: center; gap: 0.5rem }
.currency input { width: 5rem }

.shelves { display: grid; grid-template-columns: minmax(0, 1fr); gap: 1rem }
.shelves :global(.shelf) { padding: 1rem 1.25rem }

.shelves :global(.shelf > header) {
  display: flex;
  flex-wrap: wrap;
  justify-content: space-between;
  align-items: center;
  gap: 0.5rem;
  margin-bottom: 0.5rem;
}

.shelves :global(.shelf h2) { margin: 0; font: 600 1.2rem var(--font-heading) }
.shelves :global(td) { padding-block: 0.25rem }

.shelves :global(td input) {
  width: 6.5rem;
  height: 1.9rem;
  min-height: 0;
  text-align: end;
  font-variant-numeric: tabular-nums;
}
