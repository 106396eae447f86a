.tick { display: flex; align-items: center; gap: .75rem; margin: 0; cursor: pointer }
.tick input { flex: none; margin: 0 }
.tick .test-name:hover { text-decoration: none }
