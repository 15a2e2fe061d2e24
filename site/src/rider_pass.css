.pass {
  display: flex;
  align-items: center;
  gap: 1.5rem;
  padding: 1.1rem 1.5rem;
  border-bottom: 0.7rem solid var(--highlighter);
  border-radius: 16px;
  background: var(--navy);
  box-shadow: var(--lift);
  color: #fff;
}

.emblem { flex: none; width: 5rem; height: 5rem; color: var(--highlighter) }
.issuer { color: var(--highlighter); font-size: 0.8rem; letter-spacing: 0.1em; text-transform: uppercase }
h2 { font-size: 1.9rem }

ul { display: flex; flex-wrap: wrap; gap: 0.2rem 1rem; margin: 0.5rem 0 0; padding: 0; list-style: none }
li { display: flex; align-items: center; gap: 0.25rem; margin: 0; font-size: 0.95rem; font-weight: 700 }

@media (width < 56rem) {
  .emblem { display: none }
}

@media (width < 20rem) {
  .pass { padding-inline: 0.6rem }
}
