form {
  display: grid;
  grid-template-columns: minmax(0, 1fr);
  gap: 0.5rem;
}

.field {
  display: flex;
  gap: 0.4rem;
}

input {
  flex: 1;
  min-width: 0;
  font: 1.05rem var(--font-heading);
}

.link { font: italic 0.95rem var(--font-heading) }

.ways {
  display: grid;
  gap: 2px;
  margin: 0;
  padding: 0;
  list-style: none;
}

.way {
  display: grid;
  justify-content: start;
  width: 100%;
  padding: 0.3rem 0.6rem;
  border-left: 3px solid transparent;
  border-radius: 4px;
  text-align: start;
}

.way:hover { background: var(--muted) }

.way[aria-pressed="true"] {
  border-left-color: var(--suggest);
  background: light-dark(#dcf0f6, #1d3640);
}

.spelling {
  font: 1.05rem var(--font-heading);
  white-space: normal;
  overflow-wrap: anywhere;
}

small { color: var(--muted-foreground); white-space: normal; overflow-wrap: anywhere }
