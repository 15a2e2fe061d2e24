.leaflets { display: grid; grid-template-columns: minmax(0, 1fr); gap: 1rem }

/* Two small tables on different routes are easiest to compare side by side. */
.pair { grid-template-columns: repeat(auto-fit, minmax(min(100%, 22rem), 1fr)) }

/* The bar rides along the top of the window, however long the timetable is. */
.route-bar {
  position: sticky;
  top: 0;
  z-index: 3;
  display: flex;
  align-items: center;
  gap: 0.5rem;
  height: var(--route-bar);
  margin: -0.6rem -0.5rem;
  padding-inline: 0.75rem;
  background: var(--desk);
  font-size: 1rem;
  white-space: nowrap;
}

.route-bar button {
  flex: 0 1 9rem;
  height: 2.5rem;
  border-radius: var(--radius);
  background: var(--route);
  color: #fff;
  font-weight: 700;
  text-align: center;
}

/* A leaflet is ink on paper, even when the rest of the page is dark. */
.leaflet {
  overflow: clip;
  border-radius: 4px;
  background: var(--paper);
  box-shadow: var(--lift);
  color: var(--ink);
}

header {
  display: flex;
  align-items: center;
  justify-content: space-between;
  gap: 1rem;
  padding: 0.6rem 1rem;
  background: var(--route);
  color: #fff;
}

h2 { display: flex; align-items: center; gap: 0.7rem; font-size: 1.3rem; white-space: nowrap }
header p { font-size: 0.7rem; letter-spacing: 0.08em; text-align: end; text-transform: uppercase }

.route-number { padding: 0.1rem 0.6rem; border-radius: 6px; background: #fff; color: var(--route); white-space: nowrap }
.route-number small { color: inherit; font-size: 0.9rem }

.tables {
  display: grid;
  grid-template-columns: repeat(auto-fit, minmax(min(100%, 24rem), 1fr));
  gap: 1.5rem 1.25rem;
  padding: 1rem;
}

.timetable { --stops: 3; --letters: 0rem; container-type: inline-size; break-inside: avoid }
.timetable.full { --stops: 5 }
.timetable.lettered { --letters: 2.3rem }

table { width: 100%; border-bottom: 2px solid var(--ink); border-collapse: collapse; table-layout: fixed }

caption { caption-side: top; padding: 0; color: inherit; text-align: start }
.days, .heading { display: block; padding: 0.25rem 0.6rem; font-size: 1.05rem; font-weight: 700 }
.days { background: var(--ink); color: var(--paper) }
.heading { background: color-mix(in srgb, var(--route) 14%, var(--paper)) }

th, td { padding: 0; border: 0; color: inherit; text-align: center }
th + th, td + td { border-inline-start: 1px solid #0002 }

th {
  height: 2.7rem; /* trip_slip.css counts on this height. */
  padding: 0.2rem 0.8cqi;
  border-bottom: 2px solid var(--ink);
  font-size: clamp(0.8rem, 3.1cqi, 1.05rem);
  font-weight: 700;
  line-height: 1.1;
  vertical-align: middle;
  white-space: normal;
}

tbody tr:nth-child(even) { background: #f1ede1 }

/* The tint works like a ruler laid under the line. */
tbody tr:has([data-step]) { background: #fff3bf }

.letter { width: var(--letters); font-weight: 700 }
th.letter { font-size: 0.8rem; font-weight: 400 }

.time {
  position: relative;
  display: block;
  width: 100%;
  min-height: 2.75rem;
  padding: 0;
  border-radius: 6px;
  color: inherit;
  font-size: clamp(1rem, 4.2cqi, 1.3rem);
  font-variant-numeric: tabular-nums;
  text-align: center;
  white-space: nowrap;
}

.time small { color: inherit; font-size: 0.7em }

@media (hover: hover) {
  button.time:enabled:hover { box-shadow: inset 0 0 0 2px var(--navy) }
}

.time[data-step] { background: var(--highlighter); box-shadow: inset 0 0 0 2px var(--ink); font-weight: 700 }

.time[data-step]::before {
  content: attr(data-step);
  position: absolute;
  z-index: 1;
  top: -0.45rem;
  left: -0.3rem;
  width: 1.25rem;
  border-radius: 50%;
  background: var(--navy);
  color: #fff;
  font-size: 0.8rem;
  line-height: 1.25rem;
}

.footnote { margin-top: 0.3rem; padding-inline: 0.6rem; font-size: 1rem; line-height: 1.3 }
.scroller + .footnote { margin-top: calc(0.85 * var(--font-size)) }
.footnote b { margin-inline-end: 0.5rem }

.time:disabled { opacity: 1; cursor: default }

.clipping { position: relative; padding: 0.5rem; border: 1px dashed #0006; background: var(--paper); color: var(--ink) }
.clipping :is(.days, .heading) { padding-block: 0.1rem; font-size: 0.95rem }
.clipped-from { position: absolute; z-index: 1; top: 0.6rem; right: 1rem; color: var(--paper); font-size: 0.9rem }
.clipping th { height: 2rem }
.clipping .time { display: block; align-content: center; min-height: 2.3rem }

.ringed, .about-direction .heading, .about-day .days, .about-footnote :is(.footnote, td.letter) {
  position: relative;
  border-radius: 6px;
  outline: 3px solid #d9480f;
  outline-offset: -1px;
  font-weight: 700;
}

@media (width < 56rem) {
  .route-bar { order: -4 }
  .tables { padding: 0.75rem 0.4rem }
  .leaflet th { position: sticky; top: var(--route-bar); z-index: 2; background: var(--paper) }

  /* A time that's reached by the keyboard mustn't be hidden behind those names. */
  .time { scroll-margin-top: 3rem }
}

/* On a phone, a full table only has room for "am" and "pm" under the digits. */
@container (width < 24rem) {
  .full .time { line-height: 1 }
  .full .time small { display: block }
}

/* With large text, the same goes for a small table. */
@container (width < 15rem) {
  .time { line-height: 1 }
  .time small { display: block }
}

/* The longest name, "Hospital", is just under 3.17rem wide. In a full table with letters, it needs
   the whole of its column below 5 × 3.44rem + 2.3rem. */
@container (width < 19.5rem) {
  .full th { padding-inline: 0 }
}

/* A table scrolls sideways under its headings once that name no longer fits a column. A small
   table's names keep their padding, so its columns need a little more.

                          Stops × column   + letters   = scrolls below
     Full, with letters   5 × 3.17rem      2.3rem      18.15rem
     Full                 5 × 3.17rem                  15.85rem
     Small, with letters  3 × 3.4rem       2.3rem      12.5rem
     Small                3 × 3.4rem                   10.2rem

   If you change --stops, --letters or the names, do these sums again for the conditions below. They
   don't use calc(), which would send most page tests from the simulated browser to Chromium. Once a
   table scrolls, its own width follows by itself. */
.timetable {
  --scrolled-stop: 3.75rem;
  --scrolled-table: calc(var(--stops) * var(--scrolled-stop) + var(--letters));
}

.more-stops { display: none; margin-bottom: 0.3rem; font-size: 0.85rem; font-weight: 700; text-align: center }
.clipping .timetable { display: flex; flex-direction: column }
.clipping .more-stops { order: 1; margin-block: 0.3rem 0 }

@container (width < 18.15rem) {
  /* The scroll-padding brings in a half-hidden time when the keys reach it. */
  .scroller { overflow-x: auto; margin: -0.3rem; padding: 0.3rem; scroll-padding-inline: min(var(--scrolled-stop), 48%) }
  .scroller :is(.days, .heading) { position: sticky; left: 0; width: 100cqi }
  .leaflet th { position: static }

  .full.lettered table { min-width: var(--scrolled-table) }
  .full.lettered .more-stops { display: block }
}

@container (width < 15.85rem) {
  .full table { min-width: var(--scrolled-table) }
  .full .more-stops { display: block }
}

@container (width < 12.5rem) {
  .lettered table { min-width: var(--scrolled-table) }
  .lettered .more-stops { display: block }
}

@container (width < 10.2rem) {
  table { min-width: var(--scrolled-table) }
  .more-stops { display: block }
}

@media (width < 20rem) {
  .route-bar { gap: 0.25rem; margin-inline: calc(-1 * var(--margin)); padding-inline: var(--margin) }
  .route-bar span { display: none }
  .route-bar button { flex: 1 1 auto }
  header, h2 { flex-wrap: wrap; row-gap: 0.2rem }
  header { padding-inline: 0.6rem }
  .clipping { padding-inline: 0.3rem }
  .clipped-from { position: static; color: inherit }

  /* A cut-out line that scrolls starts with its ringed time in sight. */
  .ringed { scroll-initial-target: nearest }
}

/* The stops' names (2.7rem) and the route bar (3rem) would take half of a window this short. */
@media (height < 12rem) {
  .leaflet th { position: static }
}

@media print {
  .route-bar { display: none }
}
