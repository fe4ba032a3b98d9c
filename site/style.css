@import "stet/look";

@palette { color: #b8402a; gray: warm; buttons: ink }

:root {
  --font-heading: "Iowan Old Style", "Palatino Linotype", Palatino, Georgia, "Liberation Serif", serif;
  --font-page: "Courier Prime", Menlo, Consolas, "Liberation Mono", monospace;
  --radius: 8px;

  --paper: #faf4e6;
  --ink: #1a1714;
  --keep: #ffdf85;
  --thread: #d9553b;
  --suggest: #1f6f8b;
  --suggest-wash: #bfe6f2;
  --compare: #a94fd8;
  --desk: light-dark(#e6dccb, #171412);
  --side: light-dark(#f8f4ec, #211d1a);
}

.app {
  display: grid;
  grid-template:
    "masthead masthead masthead" auto
    "find desk poem" minmax(0, 1fr)
    / clamp(18rem, 23vw, 24rem) minmax(0, 1fr) clamp(15rem, 20vw, 24rem);
  height: 100dvh;
  background: var(--side);
}

.masthead {
  grid-area: masthead;
  display: flex;
  align-items: center;
  gap: 0.5rem;
  padding: 0.55rem 1.25rem;
  border-bottom: 1px solid var(--border);
}

.masthead h1 {
  margin: 0 auto 0 0;
  font-size: 1.3rem;
  font-weight: 400;
  white-space: nowrap;
}

.tagline {
  flex: 1;
  margin: 0 0 0 0.75rem;
  color: var(--muted-foreground);
  font: italic 1rem var(--font-heading);
}

.struck {
  display: inline-block;
  padding: 0 0.3em;
  border-radius: 3px 6px 4px 7px;
  background: var(--foreground);
  color: var(--side);
  rotate: -1.5deg;
}

.desk {
  grid-area: desk;
  display: grid;
  grid-template: auto minmax(0, 1fr) / minmax(0, 1fr);
  background: var(--desk);
}

.blotter {
  padding: 0.25rem 1.5rem 2rem;
  overflow-y: auto;
}

.side {
  display: flex;
  flex-direction: column;
  overflow-y: auto;
}

.find-side {
  grid-area: find;
  border-right: 1px solid var(--border);
}

.poem-side {
  grid-area: poem;
  border-left: 1px solid var(--border);
}

.panel {
  display: grid;
  grid-template-columns: minmax(0, 1fr);
  align-content: start;
  gap: 0.65rem;
  padding: 1.1rem 1.25rem;
}

.panel + .panel { border-top: 1px solid var(--border) }

.panel > header {
  display: flex;
  align-items: center;
  justify-content: space-between;
  gap: 0.5rem;
}

.panel :is(h2, h3) {
  margin: 0;
  color: var(--muted-foreground);
  font: 600 0.75rem var(--font-sans);
  letter-spacing: 0.08em;
  text-transform: uppercase;
}

/* A name keeps the case that it was given. */
.panel .draft-name {
  color: var(--foreground);
  font-size: 0.9rem;
  letter-spacing: 0;
  text-transform: none;
  overflow-wrap: anywhere;
}

.hint {
  margin: 0;
  color: var(--muted-foreground);
  font-size: 0.85rem;
  overflow-wrap: anywhere;
}

/* A long name with no spaces would push a toast's button off a phone's screen. */
.toast { overflow-wrap: anywhere }
.toast button { flex: none }

dialog.roomy { width: min(42rem, 100vw - 1.5rem); max-width: none }
dialog h2 { font: 1.5rem var(--font-heading); outline: none }

/* Below this width the panels are tabs, beside the page or, on a phone, under it. */
@media (width < 1120px) {
  .app {
    grid-template:
      "masthead masthead" auto
      "desk dock" minmax(0, 1fr)
      / minmax(0, 1fr) 19rem;
  }

  .tagline { display: none }

  .dock {
    grid-area: dock;
    display: grid;
    grid-template: auto minmax(0, 1fr) / minmax(0, 1fr);
    border-left: 1px solid var(--border);
  }

  .dock > [role="tablist"] { margin: 0; padding: 0 1.25rem }
  .dock > [role="tablist"] > * { flex: 1; justify-content: center }
  .dock > .side { margin: 0; padding: 0 }
}

@media (width < 860px) and (orientation: portrait) {
  .app { grid-template: "masthead" auto "desk" minmax(0, 1fr) "dock" 36dvh / minmax(0, 1fr) }
  .dock { border-top: 1px solid var(--border); border-left: 0 }
  .dock .panel { gap: 0.5rem; padding: 0.6rem 1rem }
  .dock :is(#wish-heading, #words-heading) { display: none }
  .blotter { padding: 0.25rem 0.6rem 1rem }

  /* Toasts stay clear of the panels, whose buttons may be needed while one offers to undo.
     While a dialog is open, the widget moves them into it, and they stay at the screen's foot. */
  .toasts:not(:modal *) { --toasts-inset: auto 1rem calc(36dvh + 0.5rem) auto }
}

@media (width < 640px) {
  .masthead { gap: 0; padding: 0.4rem 0.6rem }
  .masthead h1 { font-size: 1rem }
  .masthead .ghost { width: auto; min-width: 0; padding-inline: 0.55rem }
}
