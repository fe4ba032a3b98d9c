.picker {
  display: flex;
  gap: 0.25rem;
}

select {
  flex: 1;
  min-width: 0;
  text-overflow: ellipsis;
}

/* This says whose the outlines on the page are. */
.swatch {
  display: inline-block;
  width: 0.85em;
  height: 0.85em;
  margin-inline-end: 0.4em;
  border: 2px solid var(--compare);
  vertical-align: -0.1em;
}

.lines {
  display: grid;
  grid-template-columns: minmax(0, 1fr);
  gap: 2px;
  margin: 0;
  padding: 0;
  list-style: none;
}

li {
  display: grid;
  grid-template-columns: auto minmax(0, 1fr);
  align-items: center;
  gap: 0.2rem 0.5rem;
  margin: 0 -0.5rem;
  padding: 0.4rem 0.5rem;
  border-radius: 4px;
}

li:is(:hover, :focus-within) { background: var(--muted) }

.line {
  grid-column: 1 / -1;
  margin: 0;
  font: 1.15rem / 1.4 var(--font-heading);
  overflow-wrap: anywhere;
}

.reason { line-height: 1.25 }
