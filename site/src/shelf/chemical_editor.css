.bottles { --columns: repeat(4, minmax(0, 1fr)) }

@media (max-width: 40rem) {
  .bottles :global(input) { padding-inline: 0.35rem }
}
