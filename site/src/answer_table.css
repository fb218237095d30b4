.answer-table { max-height: 80vh }
.answer-table :global(th) { padding-block: 0.5rem; white-space: pre }
.answer-table :global(td:first-child) { min-width: 7rem; max-width: 14rem }
.need { display: block; color: var(--muted-foreground) }

.mark {
  display: inline-flex;
  align-items: center;
  gap: 0.3rem;
  padding: 0.15rem 0.5rem;
  border-radius: 1rem;
  background: var(--answer-paper);
  color: var(--answer-ink, var(--muted-foreground));
  font-size: 0.8rem;
  white-space: nowrap;
}
.mark.suspended { outline: 1px dashed var(--muted-foreground); outline-offset: -1px; background: var(--hatching) }
