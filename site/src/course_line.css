.course { display: flex; flex: 0 1 34rem; margin: 0; padding: 0; list-style: none }

li {
  position: relative;
  flex: 1;
  margin: 0;
  padding-top: 1.2rem;
  color: #c3d2df;
  font-size: 0.8rem;
  line-height: 1.1;
  text-align: center;
  white-space: nowrap;
}

li[aria-current] { color: #fff; font-weight: 700 }

li::before, li:not(:last-child)::after { content: ""; position: absolute; left: 50% }

li::before {
  z-index: 1;
  top: 0;
  width: 1rem;
  height: 1rem;
  border: 3px solid #7791a7;
  border-radius: 50%;
  background: var(--navy);
  translate: -50%;
}

li:not(:last-child)::after { top: calc(0.5rem - 2px); width: 100%; height: 4px; background: #4b6982 }

li[aria-current]::before { border-color: #fff }

/* The small table fills half of a stop, and the full table fills the rest. */
li.familiar::before { background: linear-gradient(90deg, var(--highlighter) 50%, var(--navy) 50%) }
li.learned::before, li.learned:not(:last-child)::after { background: var(--highlighter) }

@media (width < 68rem) {
  .course { display: none }
}
