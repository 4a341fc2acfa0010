.cards {
  outline: 0;
  display: grid;
  grid-template-columns: repeat(auto-fill, minmax(min(20.5rem, 100%), 1fr));
  gap: 1rem;
}

.task {
  display: flex;
  flex-direction: column;
  gap: 0.5rem;
  padding: 0.85rem 1rem 1rem;
  overflow-wrap: anywhere;
}

.task.picked { border-top: 3px solid var(--primary) }

.task:not(.picked) {
  border-style: dashed;
  border-top-width: 1px;
  padding-top: calc(0.85rem + 2px);
  background: none;
  color: var(--muted-foreground);
}

header { display: flex; align-items: center; gap: 0.25rem }
label { flex: 1; display: flex; align-items: center; gap: 0.6rem; cursor: pointer }
label span { font: 600 1.15rem var(--font-heading) }

ul { margin: 0; padding: 0; list-style: none }
li { margin: 0 }

.portions li {
  display: flex;
  align-items: baseline;
  gap: 0.5rem;
  padding: 0.3rem 0;
  border-top: 1px solid var(--border);
  font-size: 0.9rem;
}

.portions li > :first-child { flex: 1 }
.portions small, .portions b, .strength { white-space: nowrap }
.portions small { color: var(--muted-foreground) }
.portions b { font-weight: 600; font-variant-numeric: tabular-nums }

.pieces { display: flex; flex-wrap: wrap; gap: 0.3rem; margin-top: auto }

.pieces li {
  padding: 0.1rem 0.5rem;
  border-radius: 1rem;
  font-size: 0.78rem;
  background: var(--muted);
}

.pieces .consumable { background: none; outline: 1px dashed var(--border); outline-offset: -1px }
