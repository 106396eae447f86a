/* On a phone, the look draws each count as a red dot on its icon. */
@media (min-width: 48rem) {
  .badge { color: var(--ink); background: color-mix(in srgb, var(--ink) 11%, transparent) }
}
