.cover-summary {
  display: grid;
  grid-template-columns: repeat(auto-fit, minmax(min(18rem, 100%), 1fr));
  align-items: center;
  gap: 1rem 3rem;
  border-color: color-mix(in srgb, var(--ink) 40%, transparent);
  background: color-mix(in srgb, var(--ink) 4%, var(--card));
}
.cover-summary > div { display: flex; align-items: start; gap: 1rem }
.cover-summary h2 { font-size: 1.25rem; color: var(--ink) }
