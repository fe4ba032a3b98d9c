.poem {
  margin: 0 0 0.75rem;
  font: 1.3rem / 1.6 var(--font-heading);
  overflow-wrap: anywhere;
}

/* This keeps a gap with the word before it when a long line wraps. */
.fragment {
  display: inline-block;
  max-width: 100%;
}

.blank {
  margin: 0;
  color: var(--muted-foreground);
  font: italic 1.05rem / 1.5 var(--font-heading);
}

.gap {
  position: relative;
  display: inline-block;
  width: 0.28em;
  min-width: 0;
  height: 1.2em;
  min-height: 0;
  padding: 0;
  border-radius: 2px;
  font: inherit;
  white-space: pre;
  vertical-align: text-bottom;
  cursor: pointer;
}

/* A gap is narrow, so it takes presses from a little way into the words beside it. */
.gap::before {
  content: "";
  position: absolute;
  inset: -0.15em -0.3em;
}

.gap::after {
  position: absolute;
  inset: auto auto 0.15em 50%;
  color: var(--thread);
  font: 0.6em / 1 var(--font-sans);
  translate: -50%;
}

.gap.joined { width: 0.04em }
.gap.joined::after { content: "‿"; bottom: -0.1em }
.gap.line_break { width: 0.9em }
.poem:is(:hover, :focus-within) .line_break::after { content: "↵" }
.poem:is(:hover, :focus-within) .space::after { content: "·" }
.gap:hover { background: color-mix(in srgb, var(--thread) 22%, transparent) }
