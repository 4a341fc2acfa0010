.setup {
  padding: 1.5rem 1.25rem;
  background: var(--paper);
  border-inline-end: 1px solid var(--border);
}

section { display: grid; gap: 0.65rem }

.panel > div section {
  margin-top: 1.25rem;
  padding-top: 1.25rem;
  border-top: 1px solid var(--border);
}

h2 { margin: 0; font: 600 1.05rem var(--font-heading) }

.pair { display: grid; grid-template-columns: 1fr 1fr; gap: 0.75rem }

.stepper {
  display: grid;
  grid-template: "label label label" "less field more" / auto minmax(0, 1fr) auto;
  gap: 0.3rem 0;
}

.stepper label { grid-area: label; font: 600 1.05rem var(--font-heading) }
.stepper .less { grid-area: less; border-start-end-radius: 0; border-end-end-radius: 0 }
.stepper .more { grid-area: more; border-start-start-radius: 0; border-end-start-radius: 0 }

.stepper :global(input) {
  grid-area: field;
  width: 100%;
  min-width: 0;
  padding-inline: 0;
  border-inline-width: 0;
  border-radius: 0;
  font-weight: 600;
  text-align: center;
}

.setting { display: flex; justify-content: space-between; align-items: center; font-weight: 400 }
.setting .input { flex: none; width: 7rem }
.setting :global(input) { min-width: 0; width: 100%; text-align: end }
.setting .input > span { flex: none; width: 1.4rem }

.sizes { display: grid; grid-template-columns: repeat(4, 1fr); gap: 0.3rem }
.sizes button { color: var(--muted-foreground); border-style: dashed; box-shadow: none }

.sizes button[aria-pressed="true"] {
  border: 1px solid var(--primary);
  background: color-mix(in srgb, var(--primary) 12%, var(--paper));
  color: var(--primary-text);
  opacity: 1;
}

.unfold { display: none }

@media (min-width: 56.01rem) and (min-height: 47rem) {
  .panel { position: sticky; top: 1.5rem }
}

@media (max-width: 56rem) {
  .unfold { display: flex; width: 100%; margin-top: 0.25rem }
  .folded { display: none }
  .setup { padding: 1rem 1rem 0.5rem; border-inline-end: 0; border-bottom: 1px solid var(--border) }
}

@media print {
  .setup { display: none }
}
