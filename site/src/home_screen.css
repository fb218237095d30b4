/* The whole row follows its link. */
.linked { position: relative; display: flex; flex-wrap: wrap; align-items: center; gap: 0.5rem 0.9rem }
.linked:hover { background: var(--muted) }
.linked a { color: inherit; font-weight: 600; text-decoration: none }
.linked a::after { content: ""; position: absolute; inset: 0 }

.summary { display: grid; flex: 1 1 20rem; min-width: 0; overflow-wrap: anywhere }
.summary.beside { flex-basis: 0 }
.summary small { color: var(--muted-foreground) }
.badges { display: flex; flex-wrap: wrap; gap: 0.35rem }
.best { white-space: nowrap }
.empty { padding-block: 3rem }
