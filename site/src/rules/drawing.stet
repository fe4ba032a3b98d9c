// The shapes that make up a picture of a sheet. The screen and the exported pictures all draw
// these, in the same units.
import ./layout { Layout, Spot }
import ./passage { Span }

pub const cell_width = 12
pub const row_height = 28
pub const font_size = 19
pub const wide_font_size = 12

pub const margin = 40
const baseline = 20

// How many columns apart the bumps in a stroke of ink are.
const bump_spacing = 3

// The columns from `start` up to `end` in one row. `first` and `last` are the cells at its ends.
pub data Run { key first: Int, last: Int, row: Int, start: Int, end: Int }

pub data Box { x: Int, y: Int, width: Int, height: Int }

pub fn page_width(layout: Layout) -> Int { 2 * margin + layout.width * cell_width }

pub fn page_height(layout: Layout) -> Int { 2 * margin + layout.row_count() * row_height }

// Whether a point is in the rectangle that belongs to a spot. No two of those overlap.
pub spec fn is_inside(x: Int, y: Int, spot: Spot) -> Bool {
  (left, top) = (margin + spot.column * cell_width, margin + spot.row * row_height)
  left <= x < left + cell_width and top <= y < top + row_height
}

// Where the middle of a letter's baseline goes.
pub fn letter_x(spot: Spot) -> Int { margin + spot.column * cell_width + cell_width / 2 }

pub fn letter_y(spot: Spot) -> Int { margin + spot.row * row_height + baseline }

// The spot under a point, which may be in the margin or off the page.
pub fn spot_at(x: F64, y: F64) -> Spot {
  far = 1_000_000
  Spot {
    row: (y.floor().to_int_clamped(-far, far) - margin).floor_div(row_height),
    column: (x.floor().to_int_clamped(-far, far) - margin).floor_div(cell_width),
  }
}

// Groups cells, which are in reading order, into runs that stop at each space.
pub fn word_runs(layout: Layout, cells: [Int]) -> List<Run> {
  claim cover_just(result, cells, layout)

  runs(layout, cells, 0)
}

// The same, but a run carries on over the space between two of its cells.
pub fn line_runs(layout: Layout, cells: [Int]) -> List<Run> {
  claim cover_just(result, cells, layout)

  runs(layout, cells, 1)
}

// The runs lie over these cells, and over no others.
pub spec fn cover_just(found: [Run], cells: [Int], layout: Layout) -> Bool {
  every cell, spot in layout.spots {
    cells.has(cell) == any run in found { run.lies_over(spot) }
  }
}

pub spec fn Run.lies_over(self, spot: Spot) -> Bool {
  @row == spot.row and @start <= spot.column < @end
}

fn runs(layout: Layout, cells: [Int], widest_space: Int) -> List<Run> {
  claim cover_just(result, cells, layout)

  var found = List<Run>()
  for i, cell in cells {
    invariant i == 0
      or (found.size > 0
        and 0 <= cells[i - 1] < layout.spots.size
        and found[found.size - 1].lies_over(layout.spots[cells[i - 1]])
        and found[found.size - 1].end == layout.spots[cells[i - 1]].column + 1)

    Spot { row, column } = layout.spots[cell]
    if i > 0 and cells[i - 1] == cell - 1 {
      edit run = found[found.size - 1]
      if run.row == row and column - run.end <= widest_space {
        run.last = cell
        run.end = column + 1
        continue
      }
    }

    found.push(Run { first: cell, last: cell, row, start: column, end: column + 1 })
  }

  found
}

pub fn Run.box(self) -> Box {
  Box {
    x: margin + @start * cell_width - 1,
    y: margin + @row * row_height + 2,
    width: (@end - @start) * cell_width + 2,
    height: row_height - 4,
  }
}

// An SVG path for the strokes of a marker pen over these runs.
pub fn ink(runs: [Run]) -> Text { runs.map(stroke_outline).join("") }

fn stroke_outline(run: Run) -> Text {
  (left, right) = (margin + run.start * cell_width, margin + run.end * cell_width)
  (top, bottom) = (margin + run.row * row_height + 1, margin + (run.row + 1) * row_height - 1)
  middle = (top + bottom) / 2
  bumps = List
    .filled_by(run.end - run.start - 1, i => run.start + 1 + i)
    .filter(column => column % bump_spacing == 0)

  var path = "M{left + 2} {top + 1}"
  for column in bumps {
    path.add("L{margin + column * cell_width} {waver(top, column)}")
  }

  path.add("L{right - 1} {top + 1}Q{right + 2} {middle} {right - 2} {bottom - 1}")
  for column in reverse bumps {
    path.add("L{margin + column * cell_width} {waver(bottom, column)}")
  }

  path.add("L{left + 1} {bottom - 1}Q{left - 2} {middle} {left + 2} {top + 1}Z")
  path
}

// An edge's unevenness depends only on where it is, so ink doesn't shift as more is added.
fn waver(y: Int, column: Int) -> Text {
  noise = (y * 7919 + column * 104_729 + y * column * 31) % 23
  (F64(y) + F64(noise - 11) / 10.0).to_fixed(1)
}

// An SVG path that leads the eye from each run to the next.
pub fn thread(runs: [Run]) -> Text {
  var path = ""
  for i in 1..runs.size { path.add(thread_between(runs[i - 1], runs[i])) }
  path
}

fn thread_between(from: Run, to: Run) -> Text {
  if to.first == from.last + 1 { return "" }
  (start, end) = (from.box(), to.box())
  if from.row == to.row {
    (left, right, y) = (start.x + start.width, end.x, start.y + start.height - 2)
    return "M{left} {y}Q{(left + right) / 2} {y + 8} {right} {y}"
  }

  (x1, y1) = (start.x + start.width / 2, start.y + start.height)
  (x2, y2) = (end.x + end.width / 2, end.y)
  slack = (y2 - y1) * 3 / 4
  "M{x1} {y1}C{x1} {y1 + slack} {x2} {y2 - slack} {x2} {y2}"
}

// An SVG path for a bracket in the margin, beside the rows that a span has cells in.
pub fn bracket(layout: Layout, span: Span) -> Text {
  top = margin + layout.spots[span.start].row * row_height + 4
  bottom = margin + (layout.spots[span.end - 1].row + 1) * row_height - 4
  "M{margin - 12} {top}h-6V{bottom}h6"
}
