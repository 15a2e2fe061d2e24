.appointment {
  display: grid;
  gap: 0.6rem;
  padding: 1rem 1.1rem;
  border-radius: var(--radius);
  background: var(--sheet);
  box-shadow: var(--lift);
}

header { display: flex; align-items: center; margin: -0.6rem -0.6rem -0.3rem 0 }
h2 { margin-top: -0.5rem; font-size: 1.5rem; line-height: 1.2 }

dl { display: grid; grid-template-columns: 1fr 1fr; gap: 0.35rem 0.75rem; margin: 0 }
dl > div { display: block; padding-top: 0.3rem; border-top: 1px solid var(--border) }
/* With a check-in time, the day has its own row, so that the two times and the two stops pair up. */
dl > div:first-child:nth-last-child(odd) { grid-column: 1 / -1 }
dt { color: var(--muted-foreground); font-size: 0.85rem; line-height: 1.2 }
dd { margin: 0; font-size: 1.2rem; font-weight: 700; line-height: 1.3 }

.change, .ask { line-height: 1.35 }

.ask {
  padding: 0.5rem 0.75rem;
  border-radius: 6px;
  background: var(--desk);
  font-weight: 700;
}

.ask.best { background: var(--navy); color: #fff }

@media (width < 56rem) {
  .appointment { order: -3; gap: 0.45rem; padding: 0.8rem 0.9rem }
  h2 { font-size: 1.3rem }
  dd { font-size: 1.05rem }
  .change, .ask { font-size: 0.95rem }
  .ask { padding: 0.4rem 0.6rem }
}

@media (width < 20rem) {
  .appointment { padding-inline: 0.6rem }
  header { flex-wrap: wrap }
  dl { grid-template-columns: repeat(auto-fit, minmax(7rem, 1fr)) }
}
