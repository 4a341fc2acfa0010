.app {
  display: grid;
  grid-template: auto 1fr / 19.5rem minmax(0, 1fr);
  min-height: 100dvh;
}

.top {
  grid-column: 1 / -1;
  display: flex;
  align-items: center;
  gap: 0.25rem;
  padding: 0.6rem 1.25rem;
  background: var(--band);
  color: #fff;
}

h1 {
  display: flex;
  align-items: center;
  gap: 0.6rem;
  margin: 0 auto 0 0;
  font-size: 1.25rem;
}

main {
  display: grid;
  grid-template-columns: minmax(0, 1fr);
  align-content: start;
  gap: 1.25rem;
  max-width: 84rem;
  padding: 1.5rem 2rem 4rem;
}

.tabs { overflow-x: auto }
.tabs :global([role="tab"]) { font-size: 1rem; white-space: nowrap }

@media print {
  .app, main { display: block; min-height: 0; padding: 0 }
}

@media screen and (max-width: 56rem) {
  .app { grid-template: auto auto 1fr / minmax(0, 1fr) }
  .top { padding-inline: 1rem }
  h1 { font-size: 1rem }
  main { padding: 1rem 1rem 3rem }
}
