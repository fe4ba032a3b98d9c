form { gap: 0.75rem }

textarea {
  field-sizing: fixed;
  height: min(15rem, 32dvh);
  background: var(--paper);
  color: var(--ink);
  font: 1rem / 1.5 var(--font-page);
}

textarea::placeholder { color: #6b6154 }

/* In prose that has no spaces, a place can be a whole paragraph. */
.losses {
  display: block;
  max-height: 6lh;
  overflow-y: auto;
}

.samples {
  display: flex;
  flex-wrap: wrap;
  align-items: center;
  gap: 0.4rem;
}
