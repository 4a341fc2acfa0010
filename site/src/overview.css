.overview { display: flex; flex-wrap: wrap; align-items: center; gap: 0.75rem 2rem }

.title {
  flex: 1 1 16rem;
  min-width: 0;
  height: auto;
  margin-inline-start: -0.5rem;
  padding: 0.2rem 0.5rem;
  border-color: transparent;
  background: none;
  box-shadow: none;
  font: 600 1.9rem var(--font-heading);
  text-overflow: ellipsis;
}

.title:hover { border-color: var(--border) }

dl { display: flex; flex-wrap: wrap; gap: 0.5rem 2rem; margin: 0 }
dt { font-size: 0.8rem; font-weight: 400; color: var(--muted-foreground) }
dd { margin: 0; font-size: 1.35rem; font-variant-numeric: tabular-nums }
.total dd { font-weight: 700; color: var(--primary-text) }

.shortfalls { display: block; overflow-wrap: anywhere }
.shortfalls ul { margin: 0.25rem 0 0 }

@media (max-width: 56rem) {
  dl { flex: 1 1 100%; justify-content: space-between; column-gap: 1rem }
  dd { font-size: 1.1rem }
  .title { font-size: 1.5rem }
}
