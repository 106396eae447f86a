section > header { min-height: 2rem }
.note-form {
  display: grid;
  grid-template-columns: minmax(0, 1fr) auto;
  align-items: start;
  gap: .5rem;
  max-width: none;
}
.note-form textarea { width: 100%; min-height: 0 }
