.editor { width: min(46rem, 100vw - 1.5rem); max-width: none }
form { max-width: none }
h2 { margin: 0; font: 600 1.4rem var(--font-heading) }
footer { justify-content: end }

.editor :global(.fields) {
  display: grid;
  grid-template-columns: repeat(auto-fit, minmax(9rem, 1fr));
  gap: 0.75rem;
  align-items: start;
}

.editor :global(.fields > label) { display: flex; flex-direction: column; align-items: stretch }
.editor :global(:is(input, select)) { min-width: 0; max-width: none }

@media (max-width: 40rem) {
  .editor { padding-inline: 1rem }
}

.edit-buttons { display: inline-flex; color: var(--muted-foreground) }
