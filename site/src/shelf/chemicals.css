.in-store { display: inline-flex; align-items: center; gap: 0.3rem; max-width: 100% }
.in-store :global(input) { min-width: 0; padding-inline: 0.4rem }
.in-store > span { flex: none; width: 1.3rem; text-align: start }
