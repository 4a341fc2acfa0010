.benches {
  display: grid;
  grid-template-columns: repeat(auto-fill, minmax(min(20rem, 100%), 1fr));
  gap: 1.25rem 2.5rem;
  margin-top: 1rem;
}

.bench { break-inside: avoid }

h4 { margin: 0 0 0.25rem; font: 600 1em var(--font-sans) }
ul { margin: 0; padding: 0; list-style: none }

li {
  display: flex;
  justify-content: space-between;
  gap: 1rem;
  margin: 0;
  padding: 0.15rem 0;
  border-top: 1px solid var(--border);
}

b { font-weight: 600; white-space: nowrap }
small { color: var(--muted-foreground) }
.hint { max-width: none }
