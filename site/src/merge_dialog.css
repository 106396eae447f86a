/* The list keeps its height, so that nothing moves while someone types. */
.candidates { height: 14rem; grid-template: auto auto minmax(0, 1fr) / minmax(0, 1fr) }
.candidate, .outcome { min-width: 0; white-space: normal; overflow-wrap: anywhere }
.candidate { padding-block: .25rem }
.chosen { font-weight: 650; color: var(--primary-text) }
.outcome {
  display: grid;
  align-content: start;
  gap: .375rem;
  min-height: 3rem;
  max-height: 25dvh;
  overflow-y: auto;
}

/* If the dialog has to scroll, the outcome and the buttons stay in view. */
form {
  position: sticky;
  bottom: -1.5rem;
  margin-block: 0 -1.5rem;
  padding-block: .25rem 1.5rem;
  background: inherit;
}
