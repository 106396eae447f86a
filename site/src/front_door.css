.front-door {
  display: grid;
  grid-template-columns: repeat(auto-fit, minmax(min(20rem, 100%), 1fr));
  gap: 2rem 4rem;
  place-content: center;
  align-items: center;
  max-width: 58rem;
  min-height: 100dvh;
  margin-inline: auto;
  padding: 1.5rem;
}
.front-door h1 { font-size: 2.25rem; line-height: 1.1 }
.front-door p { font-size: 1.125rem }
.emblem { width: 3.5rem; height: 3.5rem; color: var(--primary-text) }
