// The page of letters, and the marks on it.
import ../rules/drawing { Run }
import ../rules/layout { Layout }
import ../rules/sheet { Sheet }
import ../state/desk

pub view Paper() {
  live width = drawing.page_width(desk.layout)

  <figure class="paper" style.max-width="{@width}px">
    <svg
      id="page"
      viewBox="0 0 {@width} {drawing.page_height(desk.layout)}"
      role="img"
      aria-label="The page"
    >
      <Marks sheet={desk.sheet} layout={desk.layout}/>
      <Letters sheet={desk.sheet} layout={desk.layout}/>
    </svg>
    <figcaption>{desk.source}</figcaption>
  </figure>
}

view Marks(sheet: Sheet, layout: Layout) {
  live kept = drawing.word_runs(layout, sheet.cells_marked(:kept))

  <path class="ink" d={drawing.ink(drawing.line_runs(layout, sheet.cells_marked(:erased)))}/>
  <path class="thread" d={drawing.thread(@kept)}/>
  <g class="slips"><Boxes runs={@kept}/></g>
}

view Letters(sheet: Sheet, layout: Layout) {
  <g class="letters" font-size={drawing.font_size} aria-hidden="true">
    for i, cell in sheet.cells key i {
      <text
        x={drawing.letter_x(layout.spots[i])}
        y={drawing.letter_y(layout.spots[i])}
        class={sheet.marks[i].name}
        font-size={if cell.is_wide() { some(drawing.wide_font_size) } else { none }}
      >
        {cell.glyph}
      </text>
    }
  </g>
}

view Boxes(runs: [Run]) {
  for run in runs {
    box = run.box()
    <rect x={box.x} y={box.y} width={box.width} height={box.height} rx="4"/>
  }
}
