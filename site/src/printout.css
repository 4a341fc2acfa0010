.printout {
  display: grid;
  grid-template-columns: minmax(0, 1fr);
  gap: 1.75rem;
  padding: 2rem 2.25rem;
}

header { padding-bottom: 1rem; border-bottom: 2px solid var(--foreground) }
header p { margin: 0.2rem 0 0; overflow-wrap: anywhere }
h2 { margin: 0; font: 600 1.7rem var(--font-heading) }
.rinse-note { margin-top: 0.4rem }

.printout :global(h3) {
  display: flex;
  flex-wrap: wrap;
  justify-content: space-between;
  gap: 0 1rem;
  margin: 0 0 0.5rem;
  font: 600 1.2rem var(--font-heading);
  break-after: avoid;
}

@media screen and (max-width: 56rem) {
  .printout { padding: 1rem }
}

@media print {
  .printout { display: block; padding: 0; font-size: 10pt }
  .printout > :global(*) { margin-bottom: 1.25rem }
}
