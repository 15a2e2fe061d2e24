.outcome {
  --tone: var(--primary-text);
  --edge: 1.25rem;
  display: flex;
  flex-direction: column;
  gap: 0.9rem;
  padding: 1rem var(--edge);
  border-top: 5px solid var(--tone);
  border-radius: var(--radius);
  background: var(--sheet);
  box-shadow: var(--lift);
}

.notices { display: contents }

.practice-notice {
  display: flex;
  flex-wrap: wrap;
  align-items: center;
  gap: 0.5rem 1rem;
  padding: 0.7rem 0.9rem;
  border-inline-start: 5px solid var(--highlighter);
  border-radius: var(--radius);
  background: var(--sheet);
  box-shadow: var(--lift);
}

.practice-notice p { flex: 1 1 16rem; font-size: 1rem; line-height: 1.3 }

.good { --tone: var(--good) }
.amiss { --tone: var(--amiss) }

header { display: flex; align-items: center; gap: 0.5rem }
h2 { display: flex; align-items: center; gap: 0.5rem; color: var(--tone); font-size: 1.4rem; scroll-margin-top: 40vh }
h3 { color: var(--tone); font-size: 1.1rem }

.account { display: grid; align-items: start; gap: 1rem 1.5rem }

@media (width > 72rem) {
  .account:has(.finding) { grid-template-columns: minmax(0, 2fr) minmax(0, 3fr) }
}

.findings { display: grid; gap: 1.1rem }
.finding { display: grid; gap: 0.4rem; line-height: 1.4 }

/* The story is drawn as a route, with a stop for each thing that happens. */
.timeline { margin: 0; padding: 0 0 0 0.5rem; list-style: none }

.timeline li {
  position: relative;
  margin: 0;
  padding: 0 0 0.6rem 1.1rem;
  border-inline-start: 3px solid var(--border);
  line-height: 1.35;
}

.timeline li:last-child { padding-bottom: 0; border-color: transparent }

.timeline li::before {
  content: "";
  position: absolute;
  top: 0.1rem;
  left: calc(-0.5rem - 1.5px);
  width: 1rem;
  height: 1rem;
  border: 3px solid var(--muted-foreground);
  border-radius: 50%;
  background: var(--sheet);
}

.timeline li:last-child::before { border-color: var(--tone); background: var(--tone) }
.timeline b { display: inline-block; min-width: 5rem; font-variant-numeric: tabular-nums }
.account:has(.finding) .timeline b { display: block }

@media (width < 72rem) {
  .timeline b { display: block }
}

@media (prefers-reduced-motion: no-preference) {
  .timeline li { animation: appear 400ms backwards }
}

@keyframes appear {
  from { opacity: 0 }
}

.working { display: grid; gap: 0.45rem; margin: 0; padding-inline-start: 1.6rem; line-height: 1.4 }
.working li { margin: 0 }
.working li::marker { font-weight: 700 }

/* The buttons ride along the bottom of the window, however long the result is. */
footer {
  position: sticky;
  bottom: 0;
  z-index: 2;
  display: flex;
  flex-wrap: wrap;
  align-items: center;
  gap: 0.5rem;
  margin: -0.3rem calc(-1 * var(--edge)) -1rem;
  padding: 0.6rem var(--edge);
  border-top: 1px solid var(--border);
  border-radius: 0 0 var(--radius) var(--radius);
  background: var(--sheet);
}

footer :global(button), .practice-notice :global(button) { min-height: 2.75rem; font-size: 1rem }
.tally { margin-inline-start: 0.4rem }

/* On a phone, the map comes between the result and the timetable. */
@media (width < 56rem) {
  .outcome { order: -2 }
  .practice-notice { order: -5 }
  h2 { font-size: 1.2rem; scroll-margin-top: 1rem }
  footer :global(button) { flex: 1 1 auto }
}

@media (width < 20rem) {
  .outcome { --edge: 0.4rem }
  header { flex-wrap: wrap; row-gap: 0 }
}

/* Here the buttons and the route bar could cover over half of the window. */
@media (height < 20rem), (width < 30rem) and (height < 25rem), (width < 20rem) and (height < 30rem) {
  footer { position: static }
}

@media print {
  .notices { display: none }
  footer { position: static }
}
