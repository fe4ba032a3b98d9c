.poem {
  margin: 0;
  font: 1.4rem / 1.55 var(--font-heading);
  white-space: pre-wrap;
  overflow-wrap: anywhere;
}
