button { min-height: 2.25rem; margin-inline-start: auto; color: var(--primary-text); font-size: 0.9rem }

/* This has the line under its button. */
.apology { flex-basis: 100%; margin-bottom: 0.6rem; padding-inline-end: 0.6rem; color: var(--amiss); font-size: 0.9rem; text-align: end }
:global(header):has(> .apology) { flex-wrap: wrap; row-gap: 0 }

@media print {
  button, .apology { display: none }
}
