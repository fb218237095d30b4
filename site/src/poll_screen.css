.heading { display: grid; flex: 1 1 20rem; gap: 0.5rem; min-width: 0; overflow-wrap: anywhere }
.heading h1 { margin: 0 }
.facts {
  display: flex;
  flex-wrap: wrap;
  gap: 0.25rem 1.25rem;
  margin: 0;
  padding: 0;
  color: var(--muted-foreground);
}
.facts li { display: flex; align-items: center; gap: 0.35rem; margin: 0 }
.note { max-width: 45rem; white-space: pre-line }
.offer { max-width: none }
.offer p { flex: 1 1 20rem; margin: 0; overflow-wrap: anywhere }
:global(section) + .with-aside { margin-top: 2rem }
