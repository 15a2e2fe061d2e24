button { min-height: 2.25rem; margin-inline-start: auto; color: var(--primary-text); font-size: 0.9rem }

@media print {
  button { display: none }
}
