ul {
  display: grid;
  grid-template-columns: minmax(0, 1fr);
  gap: 0.4rem;
  margin: 0.75rem 0;
  padding: 0;
  outline: none;
  list-style: none;
}

li {
  display: flex;
  align-items: center;
  gap: 0.25rem;
}

.entry {
  display: grid;
  flex: 1;
  grid-template-columns: minmax(0, 1fr);
  min-width: 0;
  padding: 0.6rem 0.8rem;
  border: 1px solid var(--border);
  border-radius: 6px;
  text-align: start;
}

.entry:hover { background: var(--muted) }

.entry > * {
  overflow: hidden;
  text-overflow: ellipsis;
  white-space: nowrap;
}

.verse { font: 1.15rem / 1.4 var(--font-heading) }
small { color: var(--muted-foreground) }
