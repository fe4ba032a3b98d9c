.export {
  width: min(60rem, 100vw - 1.5rem);
  max-width: none;
}

header {
  display: flex;
  align-items: center;
  justify-content: space-between;
}

.halves {
  display: grid;
  grid-template-columns: minmax(0, 1fr) 18rem;
  gap: 1.5rem;
}

.proof {
  max-height: calc(100dvh - 11rem);
  padding: 1rem;
  overflow-y: auto;
  border-radius: 6px;
  background: var(--desk);
}

canvas {
  display: block;
  width: 100%;
  max-width: 36rem;
  margin: auto;
  box-shadow: 0 4px 18px -6px rgb(40 25 10 / 0.5);
}

.panel { padding: 1rem 0 }
.panel:first-child { padding-top: 0 }

.verse {
  max-height: 15rem;
  margin: 0;
  overflow-y: auto;
  font: 1.2rem / 1.45 var(--font-heading);
  white-space: pre-wrap;
  overflow-wrap: anywhere;
}

@media (width < 46rem) {
  .halves { grid-template-columns: minmax(0, 1fr) }
  .proof { max-height: 42dvh }
}
