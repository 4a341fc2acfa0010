.families { --pipe: 4.5rem; display: flex; flex-wrap: wrap; gap: 1rem }
.family { flex: 1 1 auto; min-width: 0; padding: 0.85rem 1.1rem 1rem; overflow-x: auto }

h2 { margin: 0 0 0.4rem; font: 600 1.15rem var(--font-heading) }

h2 small {
  margin-inline-start: 0.3rem;
  font: 0.85rem var(--font-sans);
  color: var(--muted-foreground);
}

.tree, .branches > li { display: flex; align-items: center }

.stock { flex: none; display: grid; justify-items: center; width: 7rem; text-align: center }
.stock small { color: var(--muted-foreground) }

.branches { position: relative; margin: 0; padding: 0 0 0 1rem; list-style: none }
.branches > li { position: relative; margin: 0; padding-block: 0.3rem }

/* A stub leaves the source and meets an upright, which runs from the first branch to the last. */
.branches::before, .branches > li::before {
  content: "";
  position: absolute;
  background: var(--tint);
}

.branches::before { inset: calc(50% - 1px) auto auto 0; width: 1rem; height: 2px }
.branches > li::before { inset: 0 auto 0 0; width: 2px }
.branches > li:first-child::before { top: calc(50% - 1px) }
.branches > li:last-child::before { bottom: calc(50% - 1px) }

.pipe {
  position: relative;
  flex: none;
  min-width: var(--pipe);
  padding: 0 0.6rem 1.5rem 0.3rem;
  background: linear-gradient(var(--tint) 0 0) 0 50% / calc(100% - 4px) 2px no-repeat;
  font-size: 0.85rem;
  font-weight: 600;
  text-align: center;
}

.pipe::after {
  content: "";
  position: absolute;
  inset: calc(50% - 5px) 0 auto auto;
  border: 5px solid transparent;
  border-left: 8px solid var(--tint);
  border-right: 0;
}

.solution {
  flex: none;
  display: grid;
  gap: 0.45rem;
  width: 16.5rem;
  padding: 0.6rem 0.8rem 0.7rem;
  border: 1px solid color-mix(in srgb, var(--tint) 55%, var(--paper));
  border-radius: 10px;
  background: color-mix(in srgb, var(--tint) 6%, var(--paper));
}

.solution.intermediate { border-style: dashed; background: none }
.solution header { display: flex; align-items: center; gap: 0.7rem }
.solution h3 { margin: 0; font: 700 1.1rem var(--font-sans) }
.flasks { margin: 0; font-size: 0.9rem }
.solution :global(.warning) { margin: 0; font-size: 0.8rem }

/* A field goes under its label if its options wouldn't fit beside that. */
.solution :global(label) {
  display: flex;
  flex-wrap: wrap;
  align-items: center;
  gap: 0 0.5rem;
  min-width: 0;
  font-size: 0.8rem;
}

.solution :global(select) {
  flex: auto;
  width: auto;
  max-width: 100%;
  height: 1.9rem;
  min-height: 0;
  padding-block: 0;
  font-size: 0.8rem;
}

/* A tree that has too many levels for the window runs down the page as an outline. */
.family:has(ul ul ul ul .solution) { container: outline / inline-size; flex-basis: 24rem }

@media (width < 100rem) {
  .family:has(ul ul ul .solution) { container: outline / inline-size; flex-basis: 24rem }
}

@media (width < 78rem) {
  .family:has(ul ul .solution) { container: outline / inline-size; flex-basis: 24rem }
}

@media (width < 40rem) {
  .family { container: outline / inline-size; flex-basis: 24rem }
}

@container outline (width > 0) {
  .tree, .branches > li { display: block }
  .stock { display: flex; align-items: center; gap: 0.6rem; width: auto }
  .branches { padding: 0; margin-inline-start: 0.6rem }
  .branches::before, .branches > li::before, .pipe::after { content: none }
  .branches > li { padding: 0 0 0 0.5rem; border-inline-start: 2px solid var(--tint) }
  .pipe { display: block; padding: 0.4rem 0 0.2rem; background: none; text-align: start }
  .pipe::before { content: "↳ " }
  .solution { width: auto; max-width: 24rem }
}

@media print {
  .family { break-inside: avoid; overflow: visible }
}
