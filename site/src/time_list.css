.time { display: flex; flex-wrap: wrap; align-items: center; gap: 0.6rem 0.9rem }
.about { display: grid; flex: 1 1 12rem; gap: 0.1rem; min-width: 0; overflow-wrap: anywhere }
.standing { color: var(--muted-foreground) }
.lost strong { color: var(--muted-foreground); text-decoration: line-through }
.clash { display: flex; gap: 0.35rem; color: var(--primary-text) }
.clash :global(svg) { flex: none; margin-top: 0.15em }

.answers { display: flex; gap: 0.35rem }
.answers button { border: 1px solid var(--border); background: none; color: var(--muted-foreground) }
.answers button:hover { background: var(--muted) }
.answers button[aria-pressed="true"] {
  border-color: var(--answer-ink);
  background: var(--answer-paper);
  color: var(--answer-ink);
}
.answers.suspended button[aria-pressed="true"] { border-style: dashed; background: var(--hatching) }

@media (max-width: 40rem) {
  .answers { flex: 1 1 100% }
  .answers button { flex: 1 1 auto }
}
