.picker { display: grid; gap: .375rem }

/* A list that's always open keeps its height, so that nothing moves while someone types. Its
   options would otherwise stretch or shrink to that height. */
.open-list { height: 14rem; grid-template: auto auto minmax(0, 1fr) / minmax(0, 1fr) }
.open-list :global([role=listbox]) { grid-auto-rows: max-content }
.option { min-width: 0; padding-block: .25rem; white-space: normal; overflow-wrap: anywhere }
.chosen { font-weight: 650; color: var(--primary-text) }

/* A list that floats is as wide as its field, and would otherwise open over a dialog's buttons. */
.short-field { width: 20rem; max-width: 100% }
