@import "stet/look";

/* The build works out the page's colors from this one. */
@palette { color: #4f46e5; gray: cool }

.sign-in { width: 100%; max-width: 24rem; margin-inline: auto }
.signed-out { visibility: hidden }
.sign-in-again { width: 26rem; border: 0; background: none; box-shadow: none }
.sign-in-again[open] { display: grid; gap: 1rem }
.sign-in-again > .row { order: -1 }
.sign-in-again::backdrop { background: var(--background) }
fieldset[name=code] { display: contents }

.me a, .person { display: inline-flex; align-items: center; gap: .5rem; min-width: 0 }
.me { flex-wrap: nowrap }
.me a { color: inherit; text-decoration: none }
.chips { display: inline-flex; flex-wrap: wrap; align-items: center; gap: .25rem .375rem }
.actions { display: flex; align-items: center; justify-content: end; gap: .375rem }

/* A narrow table becomes cards. If a wider one still has to scroll, its buttons stay in view. */
td:has(.actions) {
  position: sticky;
  inset-inline-end: 0;
  background: linear-gradient(var(--row-background, transparent) 0 0), var(--background);
}

/* The search box shrinks before a button has to go on a second row. */
@media (min-width: 641px) {
  .table-tools > :first-child { flex: 1 1 5rem; min-width: 0; max-width: 18rem }
}

/* A dialog that's opened from a table's row would otherwise take on the cell's text styles. */
.form-dialog { width: 34rem; white-space: normal; text-align: start; font-weight: normal }
.form-dialog hgroup { margin-bottom: 1rem }

/* Each state has one color, wherever it's drawn. */
.is-good { --ink: light-dark(#15803d, #4ade80) }
.is-off { --ink: light-dark(#b45309, #fbbf24) }
.is-bad { --ink: light-dark(#c81e1e, #f87171) }
.is-waiting { --ink: var(--primary-text) }
.is-plain { --ink: var(--muted-foreground) }

.prose { max-width: 44rem; white-space: pre-line; overflow-wrap: anywhere }
.facts { display: flex; flex-wrap: wrap; align-items: center; gap: .25rem 1rem }
.two-lines { display: grid; gap: .125rem; justify-items: start; padding-block: .25rem }
.two-lines small { color: var(--muted-foreground) }
.test-name { color: inherit; font-weight: 550; text-decoration: none }
.test-name:hover, a.badge:hover { text-decoration: underline }
.suite { font-family: ui-monospace, monospace; font-size: .75rem }
.test-name, .suite, h1, hgroup, a.badge, .alert, .owner, .person, .email { overflow-wrap: anywhere }
.owner, .person { width: max-content; white-space: normal }
.owner { display: inline-block; max-width: 10rem }
.person { max-width: 15rem }
a.badge { height: auto; white-space: normal; text-decoration: none }

main section { border-top: 0; padding-top: 0 }
.find { flex: 1 1 14rem; min-width: 0; margin: 0 }
@media (min-width: 48rem) { .find { flex-grow: 0 } }
.cards {
  display: grid;
  grid-template-columns: repeat(auto-fill, minmax(min(16rem, 100%), 1fr));
  gap: .75rem;
  padding: 0;
  list-style: none;
}
.quote { padding-inline-start: .75rem; border-inline-start: 3px solid var(--border) }
.byline { display: flex; align-items: center; gap: .75rem; overflow-wrap: anywhere }
.card p, .form-dialog p { margin-block: 0 }
.alert { max-width: none }
.columns { align-items: start }
.ask { font-size: 1rem; font-weight: 550 }
.due { white-space: nowrap }
td .due { padding-block: 0 }
.due b { font-weight: 550 }
.excerpt {
  display: -webkit-box;
  -webkit-box-orient: vertical;
  -webkit-line-clamp: 2;
  max-width: 18rem;
  overflow: hidden;
  overflow-wrap: anywhere;
  color: var(--muted-foreground);
}
