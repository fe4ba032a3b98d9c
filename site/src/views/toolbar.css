.toolbar {
  display: flex;
  flex-wrap: wrap;
  align-items: center;
  justify-content: center;
  gap: 0.5rem 0.75rem;
  padding: 0.75rem 1rem;
}

.page-menu {
  display: grid;
  gap: 0.5rem;
}

.width {
  display: flex;
  align-items: center;
  gap: 0.5rem;
  color: var(--muted-foreground);
  font-weight: 400;
}

.width input { flex: 1; min-width: 0 }

.tools { display: flex }

.swatch {
  width: 0.85rem;
  height: 0.85rem;
  border: 1px solid #8d8376;
  border-radius: 3px;
}

.swatch.kept { background: var(--keep) }
.swatch.erased { background: var(--ink) }
.swatch.undecided { background: var(--paper) }

@media (width < 640px) {
  .toolbar { gap: 0.3rem; padding: 0.4rem 0.3rem }
  .toolbar :global(button) { padding-inline: 0.5rem; font-size: 0.9rem }
  .tools .icon { width: 2.25rem; min-width: 0 }
}
