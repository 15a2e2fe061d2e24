/* The slip rides along the bottom of the window, however long the timetable is. */
.slip {
  position: sticky;
  bottom: 0;
  z-index: 3;
  display: grid;
  grid-template-columns: minmax(0, 1fr) auto;
  align-items: center;
  gap: 0.35rem 1.5rem;
  padding: 0.55rem var(--margin) 0.65rem;
  background: var(--sheet);
  box-shadow: 0 -2px 14px #0003;
}

.reminder { display: none; font-size: 0.85rem; line-height: 1.2 }
.prompt { font-weight: 700; line-height: 1.3 }
.prompt mark { padding-inline: 0.25rem; border-radius: 4px; background: var(--highlighter); color: var(--ink) }

ol { display: flex; grid-column: 1; gap: 0.5rem; margin: 0; padding: 0; list-style: none }

li {
  display: flex;
  flex: 0 1 16rem;
  align-items: center;
  gap: 0.45rem;
  min-height: 2.9rem;
  margin: 0;
  padding-inline-start: 0.45rem;
  border: 2px dashed var(--border);
  border-radius: var(--radius);
  line-height: 1.15;
}

li.current { border: 2px solid var(--foreground) }
li.filled { border-style: solid; background: var(--muted) }

.step-number {
  display: grid;
  flex: none;
  place-items: center;
  width: 1.6rem;
  height: 1.6rem;
  border: 2px solid var(--input);
  border-radius: 50%;
  font-size: 0.9rem;
  font-weight: 700;
}

.current .step-number { border-color: var(--ink); background: var(--highlighter); color: var(--ink) }
.filled .step-number { border-color: var(--navy); background: var(--navy); color: #fff }
.step-words { flex: 1; font-size: 1rem; white-space: nowrap }
.step-words small { display: block; font-size: 0.8rem }

.buttons { display: flex; grid-area: 1 / 2 / 3; align-self: end; gap: 0.5rem }
.buttons :global(button) { min-height: 2.9rem; font-size: 1rem }

@media (width < 78rem) {
  .filled .verb { display: none }
}

@media (width < 72rem) {
  li button { display: none }
}

@media (width < 56rem) {
  .slip { grid-template-columns: minmax(0, 1fr) }
  .reminder { display: block }
  .prompt { font-size: 1rem }
  .buttons { grid-area: auto }
  .buttons :global(button) { flex: 1; min-height: 2.5rem }
  ol { flex-wrap: wrap; gap: 0.2rem }
  li { flex: 1; gap: 0.15rem; min-height: 1.9rem; padding-inline-start: 0.15rem; border-width: 1px }
  .step-words small { display: none }
  .step-number { width: 1.05rem; height: 1.05rem; border-width: 1px; font-size: 0.75rem }
  .step-words { font-size: 0.78rem }
}

@media (width < 20rem) {
  .buttons :global(button) { padding: 0.2rem; line-height: 1.1 }
}

/* On a phone, half of the window has to stay free of the slip at its longest, the stops' names and
   any route bar. Where it wouldn't, the slip waits at the foot of the page, and only its buttons
   ride along. */
@media (height >= 21rem) {
  @media (width < 18rem), (width < 22.5rem) and (height < 33rem), (width < 36rem) and (height < 30rem) {
    .slip { position: static; padding-bottom: 4.5rem }
    .buttons { position: fixed; padding: 0.4rem var(--margin); box-shadow: inherit }
  }

  @media (width < 22.5rem) and (height < 45rem), (width < 36rem) and (height < 36rem) {
    .two-buses { position: static; padding-bottom: 4.5rem }
    .two-buses .buttons { position: fixed; padding: 0.4rem var(--margin); box-shadow: inherit }
  }

  .buttons { inset: auto 0 0; z-index: 3; background: inherit }
}

/* In a short window, the slip would cover most of the timetable. */
@media (height < 28rem) {
  .slip { position: static }
}

@media print {
  .slip { display: none }
}
