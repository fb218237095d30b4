.guests {
  display: grid;
  grid-template-columns: repeat(auto-fill, minmax(13rem, 1fr));
  gap: 0.75rem;
  margin: 0;
  padding: 0;
}
.guests li { display: flex; align-items: center; gap: 0.6rem; margin: 0; overflow-wrap: anywhere }
.guests b { font-weight: 500 }
.guests small { display: block; color: var(--muted-foreground) }
.row { column-gap: 1rem }
.alert { max-width: none }
