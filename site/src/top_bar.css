.top {
  grid-column: 1 / -1;
  display: flex;
  align-items: center;
  gap: 0.25rem;
  padding: 0.6rem 1.25rem;
  background: var(--band);
  color: #fff;
}

h1 {
  display: flex;
  align-items: center;
  gap: 0.6rem;
  margin: 0 auto 0 0;
  font-size: 1.25rem;
}

.top > :global(button) { background: none; color: inherit }
.top > :global(button:enabled:hover) { background: #ffffff24 }
.top > :global(button:focus-visible) { outline-color: #fff }

@media (max-width: 56rem) {
  .top { padding-inline: 1rem 0.5rem; gap: 0 }
  h1 { font-size: 1rem }
}
