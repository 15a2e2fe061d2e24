@import "stet/look";

@palette { color: #17466b; gray: warm }

:root {
  --font-size: 1.125rem;
  --font-sans: "Helvetica Neue", Helvetica, Arial, sans-serif;
  --radius: 10px;
  --margin: max(1.25rem, (100% - 80rem) / 2);
  --desk: light-dark(#efe9dc, #1a1917);
  --sheet: light-dark(#fff, #2b2925);
  --navy: #12324d;
  --paper: #fffdf6;
  --ink: #1d1c1a;
  --highlighter: #ffdf5d;
  --good: light-dark(#1c6b3c, #7fd6a0);
  --amiss: light-dark(#a13f10, #ffb08a);
  --lift: 0 1px 2px #0002, 0 6px 18px -8px #0003;
}

.route-crosstown { --route: #b3302b }
.route-riverside { --route: #1c62a8 }
.route-elm { --route: #23733f }
.route-hillside { --route: #71449c }

@media (width < 56rem) {
  :root { --margin: 0.5rem }
}

/* No phone is this narrow until its text is enlarged, which makes a rem larger. */
@media (width < 20rem) {
  :root { --margin: 0.25rem }

  button { max-width: 100%; white-space: normal }
  dialog.confirm { padding: 0.75rem }
}

/* A time that's reached by the keyboard mustn't be hidden behind the route bar. trip_slip.css does
   the same for the slip, and counts on the bar's height. */
html { --route-bar: 0rem; scroll-padding-top: calc(var(--route-bar) + 1rem) }
html:has(.route-bar) { --route-bar: 3rem }

body { display: flex; flex-direction: column; min-height: 100dvh; background: var(--desk) }

h1, h2, h3, p { margin: 0 }

button { touch-action: manipulation }
button:not(.primary, .danger, .plain, .ghost, [role=tab]) { box-shadow: inset 0 0 0 1px var(--input) }

/* These take the focus so that a screen reader starts there. They aren't controls. */
h2[tabindex]:focus, section[tabindex]:focus { outline: none }

.eyebrow {
  color: var(--muted-foreground);
  font-size: 0.8rem;
  font-weight: 700;
  letter-spacing: 0.08em;
  text-transform: uppercase;
}
