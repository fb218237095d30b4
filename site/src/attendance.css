.attendance { max-width: none }
.attendance > p { flex: 1 1 20rem; margin: 0; overflow-wrap: anywhere }
