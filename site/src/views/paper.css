/* The paper keeps its own colors in dark mode, as a real page would. */
.paper {
  position: relative;
  width: 100%;
  margin: 0 auto;
  border-radius: 3px;
  background: var(--paper);
  box-shadow: 0 1px 2px rgb(40 25 10 / 0.18), 0 14px 40px -12px rgb(40 25 10 / 0.4);
}

svg {
  display: block;
  width: 100%;
  height: auto;
  cursor: crosshair;
  /* A finger paints along a line, and still scrolls the page up and down. */
  touch-action: pan-y pinch-zoom;
  user-select: none;
  -webkit-user-select: none;
}

svg:focus:not(:focus-visible) { outline: none }

figcaption {
  margin: -0.5rem 0 0;
  padding: 0 5.5% 1.5rem;
  color: #6b6154;
  font: italic 0.9rem var(--font-heading);
  text-align: end;
  overflow-wrap: anywhere;
}

.ink { fill: var(--ink) }
.slips rect { fill: var(--keep) }

.thread {
  fill: none;
  stroke: var(--thread);
  stroke-width: 1.8;
  stroke-linecap: round;
  opacity: 0.75;
}

.letters {
  font-family: var(--font-page);
  text-anchor: middle;
  pointer-events: none;
}

.letters .undecided { fill: #4d453b }
.letters .kept { fill: var(--ink); font-weight: 700 }

/* Erased letters show faintly through the ink, so that they can be found again. */
.letters .erased { fill: rgb(250 244 230 / 0.11) }
.brush-undecided .letters .erased { fill: #8d8376 }

/* The compared draft's letters have a square outline and no wash, and can be read through the ink. */
.outlines rect { fill: none; stroke: var(--compare); stroke-width: 2; rx: 0 }
.letters .erased.outlined:not(.lit) { fill: #cdb4da }

#aim rect {
  fill: rgb(217 85 59 / 0.12);
  stroke: var(--thread);
  stroke-width: 1.5;
}

#lit rect {
  fill: var(--suggest-wash);
  stroke: var(--suggest);
  stroke-width: 1.5;
}

#lit, #aim { scroll-margin: 3rem }
.other-way rect { fill: #e0edea }
.letters .lit { fill: #0b3544; font-weight: 700 }
.thread.lit { stroke: var(--suggest); stroke-dasharray: 1 5; stroke-width: 2.2 }

.stretch {
  fill: none;
  stroke: var(--suggest);
  stroke-width: 1.5;
  stroke-linejoin: round;
  opacity: 0.55;
}
