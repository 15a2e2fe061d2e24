.masthead {
  display: flex;
  flex-wrap: wrap;
  align-items: center;
  justify-content: space-between;
  gap: 0 1.5rem;
  padding-inline: var(--margin);
  border-bottom: 4px solid var(--highlighter);
  background: var(--navy);
  color: #fff;
}

h1 {
  display: flex;
  align-items: center;
  gap: 0.6rem;
  padding-block: 0.8rem;
  font-size: 1.35rem;
}

main { display: flex; flex: 1; flex-direction: column }

.desk {
  display: grid;
  flex: 1;
  grid-template-columns: 21rem minmax(0, 1fr);
  align-items: start;
  gap: 1.25rem;
  padding: 1rem var(--margin) 1.5rem;
}

.pocket, .papers { display: grid; grid-template-columns: minmax(0, 1fr); gap: 1rem }

/* The question stays in view beside a long timetable. */
.pocket { position: sticky; top: 0.75rem }

@media (width < 56rem) {
  h1 { font-size: 1.15rem }
  .desk { display: flex; flex-direction: column; align-items: stretch; gap: 1rem }
  .pocket, .papers { display: contents }
}
