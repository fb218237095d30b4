.date-tile {
  display: grid;
  flex: none;
  align-self: start;
  min-width: 4rem;
  overflow: hidden;
  border: 1px solid var(--border);
  border-radius: var(--radius);
  background: var(--card);
  text-align: center;
  white-space: nowrap;
}
.date-tile span {
  padding: 0.1rem;
  background: var(--tint);
  color: var(--primary-text);
  font-size: 0.7rem;
  font-weight: 700;
  letter-spacing: 0.06em;
  text-transform: uppercase;
}
.date-tile b { padding: 0.25rem 0.35rem; font-size: 0.9rem }
