section > header { min-height: 2rem }

.strip { display: grid; grid-template-columns: repeat(20, minmax(0, 1.75rem)); gap: 2px }
.strip span {
  display: grid;
  place-items: center;
  height: 1.75rem;
  border-radius: 3px;
  font-size: .75rem;
  color: var(--background);
  background: var(--ink);
}

/* Passes are paler, so that the others stand out. */
.strip .is-good { color: var(--ink); background: color-mix(in srgb, var(--ink) 20%, transparent) }
.result-counts { margin-block: .5rem; font-size: .8125rem }

.results { margin: 0; padding: 0; list-style: none }
.results li {
  display: grid;
  grid-template-columns: 3.5rem minmax(0, 1fr) auto;
  align-items: baseline;
  gap: .75rem;
  margin: 0;
  padding-block: .25rem;
  border-top: 1px solid var(--border);
}
.results b { font-weight: 550; color: var(--ink) }
