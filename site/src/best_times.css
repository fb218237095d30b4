.ranked { display: grid; gap: 0.4rem }
.title { display: flex; align-items: center; gap: 0.5rem }
.title strong { flex: 1 }
.tally { color: var(--muted-foreground); line-height: 1.2 }
.refusal { margin: 0; padding: 0.5rem 0.6rem; font-size: 0.82rem; overflow-wrap: anywhere }

.rank {
  display: grid;
  flex: none;
  place-items: center;
  width: 1.4rem;
  height: 1.4rem;
  border-radius: 50%;
  background: var(--tint);
  color: var(--primary-text);
  font-size: 0.75rem;
  font-weight: 700;
}
.rank.first { background: var(--primary); color: var(--primary-foreground) }

.turnout { display: flex; gap: 2px; height: 0.4rem; overflow: hidden; border-radius: 1rem }
.turnout span { flex: 1; background: var(--border) }
.turnout .answer-yes { background: #3aa15c }
.turnout .answer-if_necessary { background: #e8b13f }
