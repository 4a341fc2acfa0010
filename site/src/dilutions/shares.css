.attempts { --share: light-dark(#0d6b66, #3fb3aa) }
.rinsing { --share: light-dark(#6fbfe0, #4b86b5) }
.repeats { --share: light-dark(#8a74c9, #a48fe0) }
.dilutions { --share: #e39a2d }
.left_over { --share: light-dark(#dedad0, #45443f) }

.bar { display: flex; height: 0.5rem; border-radius: 1rem; overflow: hidden }
.bar span { min-width: 2px; background: var(--share); transition: width 0.25s }

.shares {
  display: grid;
  grid-template-columns: 1fr 1fr;
  gap: 0 0.9rem;
  margin: 0;
  padding: 0;
  font-size: 0.78rem;
  list-style: none;
  white-space: nowrap;
}

li { display: flex; align-items: center; gap: 0.3rem; margin: 0; color: var(--muted-foreground) }

li::before {
  content: "";
  flex: none;
  width: 0.5rem;
  height: 0.5rem;
  border-radius: 2px;
  background: var(--share);
}

b {
  margin-inline-start: auto;
  font-weight: 500;
  color: var(--foreground);
  font-variant-numeric: tabular-nums;
}

@media (prefers-reduced-motion: reduce) {
  .bar span { transition: none }
}
