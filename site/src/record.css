.record { display: grid; gap: 1.25rem; width: min(100%, 66rem); margin-inline: auto; padding: 1.25rem 0.75rem 2rem }

section {
  --background: var(--sheet);
  display: grid;
  grid-template-columns: minmax(0, 1fr);
  gap: 0.6rem;
  padding: 1.1rem 1.25rem;
  border-radius: var(--radius);
  background: var(--sheet);
  box-shadow: var(--lift);
}

h2 { font-size: 1.5rem }
section :global(table) { font-size: 1rem }
section :global(th) { font-size: 0.95rem }

.lesson-cell { display: flex; align-items: center; gap: 0.75rem; min-height: 2.75rem }
.lesson-cell button { min-height: 2.5rem }
.lesson-cell small { font-size: 0.9rem; white-space: nowrap }

.slips { overflow-wrap: normal; white-space: normal }

.check-in label { padding-block: 0.4rem; font-size: 1.2rem; font-weight: 700 }

footer { display: flex; align-items: center; justify-content: space-between; gap: 1rem; font-size: 1rem }
footer button { flex: none; min-height: 2.75rem }

@media (width < 20rem) {
  .record { grid-template-columns: minmax(0, 1fr); padding-inline: var(--margin) }
  section { padding-inline: 0.5rem }
  .lesson-cell, footer { flex-wrap: wrap; row-gap: 0.3rem }
}
