.masthead {
  display: flex;
  flex-wrap: wrap;
  align-items: center;
  justify-content: space-between;
  gap: 0 1.5rem;
  padding-inline: var(--margin);
  border-bottom: 4px solid var(--highlighter);
  background: var(--navy);
  color: #fff;
}

h1 {
  display: flex;
  align-items: center;
  gap: 0.6rem;
  padding-block: 0.8rem;
  font-size: 1.35rem;
}

.masthead :global([role=tablist]) { gap: 0.25rem; margin: 0; border: 0; box-shadow: none }

.masthead :global([role=tab]) {
  min-height: 2.4rem;
  padding: 0 0.9rem;
  border: 0;
  border-radius: var(--radius);
  box-shadow: none;
  color: #fff;
  font-size: 1rem;
}

.masthead :global([role=tab][aria-selected=true]) { background: #fff; color: var(--navy); font-weight: 700 }
.masthead :global([role=tab]:focus-visible) { outline: 3px solid var(--highlighter); outline-offset: -3px }

main, .screen { display: flex; flex: 1; flex-direction: column; margin: 0; padding: 0 }

.alert { margin: 0.75rem var(--margin) 0; font-size: 1rem; font-weight: 700 }

.desk {
  display: grid;
  flex: 1;
  grid-template-columns: 21rem minmax(0, 1fr);
  align-items: start;
  gap: 1.25rem;
  padding: 1rem var(--margin) 1.5rem;
}

.pocket, .papers { display: flex; flex-direction: column; gap: 1rem }

/* The question stays in view beside a long timetable. */
.pocket { position: sticky; top: 0.75rem }

@media (width < 56rem) {
  .masthead { flex-wrap: nowrap; gap: 0.5rem }
  .masthead :global([role=tablist]) { flex: none }
  .masthead :global([role=tab]) { padding: 0 0.6rem }
  h1 { padding-block: 0.5rem; font-size: 1rem; line-height: 1.1 }
  .desk { display: flex; flex-direction: column; align-items: stretch; gap: 0.75rem; padding-top: 0.6rem }
  .pocket, .papers { display: contents }
}

@media (width < 20rem) {
  .masthead { flex-wrap: wrap; gap: 0; padding-bottom: 0.3rem }
  .masthead :global([role=tab]) { padding: 0 0.3rem }
}

/* On paper, a question is a worksheet. */
@media print {
  .masthead, .alert { display: none }
  .desk { print-color-adjust: exact }
}
