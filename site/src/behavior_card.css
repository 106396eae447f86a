.behavior { position: relative; display: grid; gap: .75rem; align-content: start; padding: 1rem }
.behavior:hover { border-color: var(--ink) }
.behavior.is-bad {
  border-color: color-mix(in srgb, var(--ink) 45%, transparent);
  background: color-mix(in srgb, var(--ink) 5%, var(--card));
}
.top {
  display: flex;
  justify-content: space-between;
  align-items: start;
  gap: .75rem;
  overflow-wrap: anywhere;
}
h3 { margin: 0; font-size: 1rem }
.top small { display: block; min-height: 1lh }
h3 a { color: inherit; text-decoration: none }

/* The link covers the whole card. */
h3 a::after { content: ""; position: absolute; inset: 0 }

.shield {
  display: grid;
  flex: none;
  place-items: center;
  width: 2.25rem;
  height: 2.25rem;
  border-radius: .625rem;
  font-size: 1.125rem;
  color: var(--ink);
  background: color-mix(in srgb, var(--ink) 13%, transparent);
}

.guard-meter { display: grid; gap: .375rem }
.guard-meter p { margin: 0; color: var(--muted-foreground) }
.tally { line-height: 1.75rem }
.tally b { font-size: 1.5rem; font-weight: 650; color: var(--foreground) }
.outlook { display: flex; flex-wrap: wrap; gap: 0 .75rem; min-height: 1lh; font-size: .8125rem }

.segments { position: relative; display: flex; flex-wrap: wrap; gap: 3px; min-height: .625rem }
.segments:not(:has(span)) { border: 1.5px dashed var(--ink); border-radius: 3px }
.segments span { flex: 1 0 .5rem; height: .625rem; border-radius: 3px }
[data-status=working], [data-status=waiting] { background: light-dark(#22a55a, #3fbf74) }
[data-status].not-running { background: light-dark(#9ca3af, #6b7280) }
[data-status=quarantined] { border: 1.5px solid light-dark(#d97706, #fbbf24) }
[data-status=overdue] {
  color: light-dark(#dc2626, #f87171);
  border: 1.5px solid;
  background: repeating-linear-gradient(135deg, currentColor 0 1.5px, transparent 0 5px);
}

.legend { display: flex; flex-wrap: wrap; gap: .25rem 1.25rem; color: var(--muted-foreground) }
.legend [data-status] {
  display: inline-block;
  width: 1.5rem;
  height: .625rem;
  margin-inline-end: .5rem;
  border-radius: 3px;
}
