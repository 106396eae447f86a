.outcome {
  display: grid;
  align-content: start;
  gap: .375rem;
  min-width: 0;
  min-height: 3rem;
  max-height: 25dvh;
  overflow-y: auto;
  overflow-wrap: anywhere;
  white-space: normal;
}

/* If the dialog has to scroll, the outcome and the buttons stay in view. */
form {
  position: sticky;
  bottom: -1.5rem;
  margin-block: 0 -1.5rem;
  padding-block: .25rem 1.5rem;
  background: inherit;
}
