.lesson { display: grid; gap: 0.3rem; padding-inline: 0.25rem }
header { display: flex; align-items: center; justify-content: space-between; gap: 1rem }
h2 { font-size: 1.25rem }
p { line-height: 1.4 }

.occasion {
  margin-inline-end: 0.2rem;
  padding: 0.15rem 0.5rem;
  border-radius: 6px;
  background: var(--highlighter);
  color: var(--ink);
  font-size: 0.9rem;
  vertical-align: 0.1rem;
}

.punches { display: inline-flex; align-items: center; font-size: 0.95rem; white-space: nowrap }

i {
  width: 0.95rem;
  height: 0.95rem;
  margin-inline-end: 0.3rem;
  border: 2px solid var(--muted-foreground);
  border-radius: 50%;
}

i:last-of-type { margin-inline-end: 0.45rem }
i.punched { border-color: var(--good); background: var(--good) }

@media (width < 56rem) {
  header { gap: 0.5rem }
  h2 { font-size: 1rem }
  p { font-size: 1rem; line-height: 1.3 }
  .occasion { padding-inline: 0.35rem; font-size: 0.8rem }
  header .punches { font-size: 0.85rem }
  header i { width: 0.7rem; height: 0.7rem; margin-inline-end: 0.15rem }
}

@media (width < 20rem) {
  header { flex-wrap: wrap; row-gap: 0 }
}
