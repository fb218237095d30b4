.attendance { max-width: none }
.attendance > p { flex: 1 1 20rem; max-width: none; margin: 0; overflow-wrap: anywhere }
.attendance > button:not(.primary) { border: 1px solid var(--border); background: var(--card) }
