.app {
  display: grid;
  grid-template: auto 1fr / 19.5rem minmax(0, 1fr);
  min-height: 100dvh;
}

main {
  display: grid;
  grid-template-columns: minmax(0, 1fr);
  align-content: start;
  gap: 1.25rem;
  max-width: 84rem;
  padding: 1.5rem 2rem 4rem;
}

.unreadable { display: flex; flex-wrap: wrap; align-items: center; gap: 0.5rem }
.unreadable > div { flex: 1 1 16rem }
.unreadable p { margin: 0 }

.tabs { overflow-x: auto }
.tabs :global([role="tab"]) { font-size: 1rem; white-space: nowrap }

@media print {
  .app, main { display: block; min-height: 0; padding: 0 }
}

@media screen and (max-width: 56rem) {
  .app { grid-template: auto auto 1fr / minmax(0, 1fr) }
  main { padding: 1rem 1rem 3rem }
  .tabs :global([role="tab"]) { font-size: 0.9rem }
}
