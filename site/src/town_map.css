.map {
  --land: #f7f4ea;
  overflow: clip;
  margin: 0;
  border-radius: var(--radius);
  background: var(--land);
  box-shadow: var(--lift);
  color: var(--ink);
}

svg { display: block; overflow: visible; width: 100%; max-width: 30rem; margin-inline: auto }
polyline, .river { fill: none; stroke-linecap: round; stroke-linejoin: round }

.river { stroke: #cfe4ee; stroke-width: 14 }

.line { stroke: var(--route); stroke-width: 7 }
.shield rect { fill: var(--route) }
.shield text { fill: #fff; font-size: 14px; font-weight: 700; text-anchor: middle }
.line.unused, .shield.unused { --route: #d9d4c5 }
.shield.unused text { fill: #5c584e }

.trail { stroke: var(--highlighter); stroke-width: 3.5 }

.stop circle { fill: #fff; stroke: var(--ink); stroke-width: 2 }
.stop text { fill: var(--ink); font-size: 15px; paint-order: stroke; stroke: var(--land); stroke-width: 3 }
.stop.key text { font-weight: 700 }
.stop.unused circle { stroke: #b5b0a3 }
.stop.unused text { fill: #726d62 }

.name-below { translate: 0 25px; text-anchor: middle }
.name-left { translate: -14px 5px; text-anchor: end }
.name-right { translate: 14px 5px }
.name-upper_left { translate: -10px -11px; text-anchor: end }
.name-upper_right { translate: 10px -11px }

.goal { fill: var(--ink) }
.rider { fill: var(--highlighter); stroke: var(--ink); stroke-width: 3 }

@media (prefers-reduced-motion: no-preference) {
  .rider { transition: translate 400ms linear }
}

figcaption { display: flex; flex-wrap: wrap; justify-content: center; gap: 0 1.25rem; margin: 0; padding-bottom: 0.4rem; color: inherit; font-size: 0.8rem }
figcaption span { display: flex; align-items: center; gap: 0.35rem }
figcaption span::before { content: ""; width: 0.9rem; height: 0.9rem; border: 2px solid var(--ink); border-radius: 50% }
.you::before { background: var(--highlighter) }
.there::before { background: radial-gradient(var(--ink) 40%, #fff 45%) }

/* On a phone, the map waits below the timetable until there's a trip to show. */
@media (width < 56rem) {
  .map { order: 1 }
  .map.has-trip { order: -1 }
}
