ul {
  margin: 0.75rem 0;
  padding: 0;
  outline: none;
  list-style: none;
}

li, form {
  display: flex;
  align-items: center;
  gap: 0.35rem;
}

li { min-height: 3.75rem; padding: 0.4rem 0 }
li + li { border-top: 1px solid var(--border) }

.about {
  display: grid;
  flex: 1;
  grid-template-columns: minmax(0, 1fr);
  min-width: 0;
  overflow-wrap: anywhere;
}

small { color: var(--muted-foreground); font-weight: 400 }

.first-words {
  overflow: hidden;
  font-family: var(--font-heading);
  text-overflow: ellipsis;
  white-space: nowrap;
}

form { flex: 1; flex-flow: row wrap; min-width: 0; max-width: none }
input { flex: 1; width: 0; min-width: 0 }
form p { width: 100% }
