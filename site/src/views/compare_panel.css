.picker {
  display: flex;
  gap: 0.25rem;
}

select {
  flex: 1;
  min-width: 0;
  text-overflow: ellipsis;
}

/* This says whose the outlines on the page are. */
.swatch {
  display: inline-block;
  width: 0.85em;
  height: 0.85em;
  margin-inline-end: 0.4em;
  border: 2px solid var(--compare);
  vertical-align: -0.1em;
}

.lines {
  display: grid;
  grid-template-columns: minmax(0, 1fr);
  gap: 2px;
  margin: 0;
  padding: 0;
  list-style: none;
}

.line {
  margin: 0;
  font: 1.15rem / 1.4 var(--font-heading);
  overflow-wrap: anywhere;
}
