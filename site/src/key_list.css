.keys li > div { min-width: 0; overflow-wrap: anywhere }
.secret { padding: .75rem; overflow-wrap: anywhere; user-select: all }
