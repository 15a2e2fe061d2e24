/* The slip's look comes first, and then where it sits and how much room it needs. */
.slip {
  --foot: 0.65rem;
  --shadow-above: 0 -2px 14px #0003;
  display: grid;
  grid-template-columns: minmax(0, 1fr) auto;
  align-items: center;
  gap: 0.35rem 1.5rem;
  padding: 0.55rem var(--margin) var(--foot);
  background: var(--sheet);
  box-shadow: var(--shadow-above);
}

.reminder { display: none; font-size: 0.85rem; line-height: 1.2 }
.prompt { font-weight: 700; line-height: 1.3 }
.prompt mark { padding-inline: 0.25rem; border-radius: 4px; background: var(--highlighter); color: var(--ink) }

ol { display: flex; grid-column: 1; gap: 0.5rem; margin: 0; padding: 0; list-style: none }

li {
  display: flex;
  flex: 0 1 16rem;
  align-items: center;
  gap: 0.45rem;
  min-height: 2.9rem;
  margin: 0;
  padding-inline-start: 0.45rem;
  border: 2px dashed var(--border);
  border-radius: var(--radius);
  line-height: 1.15;
}

li.current { border: 2px solid var(--foreground) }
li.filled { border-style: solid; background: var(--muted) }

.step-number {
  display: grid;
  flex: none;
  place-items: center;
  width: 1.6rem;
  height: 1.6rem;
  border: 2px solid var(--input);
  border-radius: 50%;
  font-size: 0.9rem;
  font-weight: 700;
}

.current .step-number { border-color: var(--ink); background: var(--highlighter); color: var(--ink) }
.filled .step-number { border-color: var(--navy); background: var(--navy); color: #fff }
.step-words { flex: 1; font-size: 1rem; white-space: nowrap }
.step-words small { display: block; font-size: 0.8rem }

.buttons { display: flex; grid-area: 1 / 2 / 3; align-self: end; gap: 0.5rem }
.buttons :global(button) { min-height: 2.9rem; font-size: 1rem }

@media (width < 78rem) {
  .filled .verb { display: none }
}

@media (width < 72rem) {
  li button { display: none }
}

@media (width < 56rem) {
  .slip { grid-template-columns: minmax(0, 1fr) }
  .reminder { display: block }
  .prompt { font-size: 1rem }
  .buttons { grid-area: auto }
  .buttons :global(button) { flex: 1; min-height: 2.5rem }
  ol { flex-wrap: wrap; gap: 0.2rem }
  li { flex: 1; gap: 0.15rem; min-height: 1.9rem; padding-inline-start: 0.15rem; border-width: 1px }
  .step-words small { display: none }
  .step-number { width: 1.05rem; height: 1.05rem; border-width: 1px; font-size: 0.75rem }
  .step-words { font-size: 0.78rem }
}

@media (width < 20rem) {
  .buttons :global(button) { padding: 0.2rem; line-height: 1.1 }
}

/* WHERE THE SLIP SITS

   It rides along the bottom of the window, however long the timetable is. But on a phone, half of
   the window has to stay free of it, of the stops' names (2.7rem) and, with two buses, of the route
   bar (3rem). So the whole slip needs a window twice as high as those together, rounded up:

                     The slip at its longest     The height that it needs
     Window's width  One bus     Two buses       One bus     Two buses
     under 18rem     (it's never whole here)
     18 to 22.5rem   13.6rem     16.7rem         33rem       45rem
     22.5 to 36rem   12.3rem     12.3rem         30rem       36rem

   In a shorter window, the slip waits at the foot of the page, and only its buttons ride along.
   They take up to 4.5rem, so by the same sum they need 21rem, and below that they wait too.

   The longest slip is a trip home's, with the news of a tap on it. If you change the slip, measure
   that at the narrow end of each band, and correct this table, the conditions below it and the room
   that the slip needs. test/large_text.py fails where less than half of a window is free. */
.slip { position: sticky; bottom: 0; z-index: 3 }

@media (width < 18rem) and (height >= 21rem),
  (18rem <= width < 22.5rem) and (21rem <= height < 33rem),
  (22.5rem <= width < 36rem) and (21rem <= height < 30rem) {
  .slip { --if-buttons-only: ; }
}

@media (18rem <= width < 22.5rem) and (33rem <= height < 45rem),
  (22.5rem <= width < 36rem) and (30rem <= height < 36rem) {
  .slip.two-buses { --if-buttons-only: ; }
}

/* A value that begins with var(--if-buttons-only) only counts where one of those two has set it, to
   nothing. Elsewhere the fallback applies, or else the property's default. The page tests' simulated
   browser can't read these, so they're kept to a phone's width. */
@media (width < 36rem) {
  .slip {
    --waiting-position: var(--if-buttons-only) static;
    --waiting-foot: var(--if-buttons-only) 4.5rem;
    position: var(--waiting-position, sticky);
    padding-bottom: var(--waiting-foot, var(--foot));
  }

  .buttons {
    position: var(--if-buttons-only) fixed;
    inset: var(--if-buttons-only) auto 0 0;
    z-index: var(--if-buttons-only) 3;
    padding: var(--if-buttons-only) 0.4rem var(--margin);
    background: var(--if-buttons-only) var(--sheet);
    box-shadow: var(--if-buttons-only) var(--shadow-above);
  }
}

/* Nothing rides along here. A wider window isn't held to half, but under 28rem the slip would cover
   most of its timetable. */
@media (width < 36rem) and (height < 21rem), (width >= 36rem) and (height < 28rem) {
  .slip { position: static }
}

/* THE ROOM THAT IT NEEDS

   A time that's reached by the keyboard is scrolled this far clear of the window's bottom. Each
   length is that of the most that can ride there, rounded up: the buttons (4.5rem), a phone's slip
   (16.7rem) or a wider one (11.3rem). */
:global(html) { scroll-padding-bottom: var(--slip-room) }

@media (height < 28rem) {
  :global(html) { --slip-room: 5rem }
}

@media (height >= 28rem) and (width < 36rem) {
  :global(html) { --slip-room: 17rem }
}

@media (height >= 28rem) and (width >= 36rem) {
  :global(html) { --slip-room: 12rem }
}

/* Where the slip repeats the errand, a trip home has about two more lines to repeat. */
@media (height >= 28rem) and (width < 56rem) {
  :global(html):has(.slip.homeward) { scroll-padding-bottom: calc(var(--slip-room) + 2rem) }
}

@media print {
  .slip { display: none }
}
