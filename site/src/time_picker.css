.free {
  display: block;
  width: 100%;
  height: 100%;
  min-height: 0;
  padding: 0 0.4rem;
  border-radius: 0;
  color: transparent;
  font-size: 0.72rem;
  text-align: start;
}
.free:hover { background: var(--tint); color: var(--primary-text) }

/* The gap at its side leaves room to propose a time that overlaps it. */
.proposed { max-width: calc(100% - 0.6rem); min-height: 0 }
.proposed .block { background: var(--primary); color: var(--primary-foreground) }

.exact { display: flex; flex-wrap: wrap; align-items: end; gap: 0.5rem }
.chosen { display: flex; flex-wrap: wrap; gap: 0.4rem; margin: 0; padding: 0 }
.chosen:not(:has(li)) { display: none }
.chosen li {
  display: flex;
  align-items: center;
  margin: 0;
  padding-inline-start: 0.7rem;
  border-radius: var(--radius);
  background: var(--tint);
  color: var(--primary-text);
  font-weight: 500;
}
