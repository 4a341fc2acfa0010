.gather { display: grid; grid-template-columns: auto 1fr; gap: 0.5rem 2rem; margin: 0 }
.gather dt { margin: 0; color: var(--muted-foreground) }
.gather dd { margin: 0 }
.gather ul { columns: 16rem 2; column-gap: 2.5rem; margin: 0; padding: 0; list-style: none }

.gather li {
  display: flex;
  justify-content: space-between;
  gap: 1rem;
  margin: 0;
  break-inside: avoid;
}

.gather b { font-weight: 600; white-space: nowrap }

.jobs { margin: 0; padding: 0; list-style: none; counter-reset: job }

.jobs li {
  display: grid;
  grid-template-columns: 1.5rem minmax(0, 2fr) minmax(0, 4fr) auto;
  gap: 0.2rem 1rem;
  margin: 0;
  padding: 0.6rem 0;
  border-top: 1px solid var(--border);
  break-inside: avoid;
  counter-increment: job;
}

.jobs li::before { content: counter(job); color: var(--muted-foreground); text-align: end }
.jobs h4 { display: grid; align-content: start; margin: 0; font: inherit; font-weight: 600 }
.jobs p { margin: 0 }
.made { padding-inline-start: 1.2em; font-weight: 400; color: var(--muted-foreground) }

/* The box is for a pen, so it's only on paper. */
.tick { display: none; width: 1.1rem; height: 1.1rem; border: 1.5px solid; border-radius: 3px }

@media screen and (max-width: 40rem) {
  .gather { grid-template-columns: 1fr; gap: 0 }
  .gather dd { margin-bottom: 0.5rem }
  .jobs li { grid-template-columns: 1.5rem minmax(0, 1fr) }
  .jobs li > div { grid-column: 2 }
}

@media print {
  .tick { display: block }
}
