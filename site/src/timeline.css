.timeline { margin: .75rem 0 0; padding: 0; list-style: none }
li {
  position: relative;
  display: grid;
  grid-template-columns: 1.75rem minmax(0, 1fr) auto;
  gap: 0 .75rem;
  padding-bottom: 1rem;
}
li:not(:last-child)::before {
  content: "";
  position: absolute;
  inset-block: 1.75rem 0;
  inset-inline-start: .85rem;
  border-inline-start: 1px solid var(--border);
}
.mark {
  display: grid;
  place-items: center;
  height: 1.75rem;
  border-radius: 50%;
  font-size: .8rem;
  color: var(--ink);
  background: color-mix(in srgb, var(--ink) 13%, transparent);
}
.sentence, .when { margin: 0; padding-top: .2rem; overflow-wrap: anywhere }
.sentence b { font-weight: 600 }
.note { margin: .25rem 0 0; color: var(--muted-foreground) }
.when { font-size: .8125rem; color: var(--muted-foreground) }

@media (max-width: 40rem) {
  li { grid-template-columns: 1.75rem minmax(0, 1fr) }
  .when { grid-column: 2 }
}
