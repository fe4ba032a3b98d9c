/* Only the list scrolls, so the buttons stay in sight however long it is. */
.rejoin { display: flex; flex-direction: column }

ul {
  display: grid;
  grid-template-columns: repeat(auto-fill, minmax(11rem, 1fr));
  column-gap: 0.75rem;
  min-height: 2.75rem;
  margin: 0.75rem -0.25rem 0;
  padding: 0 0.25rem;
  overflow-y: auto;
  list-style: none;
}

label {
  padding-block: 0.7rem;
  font: 1.1rem var(--font-heading);
  overflow-wrap: anywhere;
}

/* It lines up under its word, clear of the tick. */
small {
  display: block;
  margin: -0.55rem 0 0.4rem;
  padding-inline-start: 1.9rem;
  color: var(--muted-foreground);
  overflow-wrap: anywhere;
}
