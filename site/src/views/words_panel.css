.picker { display: flex }

.picker select {
  flex: 1;
  min-width: 0;
  margin-right: 0.25rem;
  text-overflow: ellipsis;
}

small { color: var(--muted-foreground) }

.words {
  display: flex;
  flex-wrap: wrap;
  gap: 0.25rem;
  margin: 0.6rem 0 0;
  padding: 0;
  outline: none;
  list-style: none;
}

.word {
  padding: 0.15rem 0.5rem;
  border: 1px solid var(--border);
  border-radius: 4px;
  background: var(--card);
  font: 1rem / 1.35 var(--font-heading);
  white-space: normal;
  overflow-wrap: anywhere;
}

.word:hover,
.word:focus-visible {
  border-color: var(--suggest);
  background: var(--suggest-wash);
  color: #0b3544;
}
