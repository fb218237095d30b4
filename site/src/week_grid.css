.week {
  --half-hour: 1.4rem;
  --heading: 2.4rem;
  display: grid;
  grid-template-columns: max-content repeat(7, minmax(5.5rem, 1fr));
  overflow-x: auto;
  isolation: isolate;
  border: 1px solid var(--border);
  border-radius: var(--radius);
  background: var(--card);
}

.hours { position: sticky; left: 0; z-index: 1; padding-top: var(--heading); background: var(--card) }
.hours span {
  display: block;
  height: calc(2 * var(--half-hour));
  padding-inline: 0.5rem;
  translate: 0 -0.5em;
  color: var(--muted-foreground);
  font-size: 0.7rem;
  line-height: 1;
  text-align: end;
}

.day { border-left: 1px solid var(--border) }
.day.past { background: var(--muted) }
.day-name { color: var(--muted-foreground); line-height: var(--heading); text-align: center }
.day-name b { color: var(--foreground) }
.today .day-name b { padding: 0.2rem 0.5rem; border-radius: 1rem; background: var(--tint); color: var(--primary-text) }
.day-body { position: relative }
.slot { height: var(--half-hour) }
.slot:nth-child(odd) { box-shadow: inset 0 1px var(--border) }

/* What's under a block can still be clicked, unless the block is a link or a button. */
.placed { position: absolute; padding: 1px 2px; pointer-events: none }
.placed :global(:is(a, button)) { display: block; width: 100%; height: 100%; pointer-events: auto; text-decoration: none }

.legend { padding: 0.1rem 0.5rem; border-radius: 0.35rem; font-size: 0.75rem }
