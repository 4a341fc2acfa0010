/* Each form sets --columns for its own fields. */
.rows { display: grid; gap: 0.4rem; min-width: 0; margin: 0; padding: 0; border: 0; outline: 0 }
legend { padding: 0; margin-bottom: 0.4rem; font: 600 1.05rem var(--font-heading) }

.headings, .fields-row { display: grid; grid-template-columns: var(--columns) 2.2rem; gap: 0.4rem }
.headings { font-size: 0.8rem; color: var(--muted-foreground) }
.fields-row :global(:is(input, select)) { width: 100% }
.fields-row :global(.input > span) { flex: none }
