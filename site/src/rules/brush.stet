// Works out which cells a stroke of the brush covers.
import ./layout { Layout, Spot }
import ./passage { Span }
import ./sheet { Mark, Sheet }

pub type Reach = letter | word | line

pub type Direction = left | right | up | down

pub data Brush { mark: Mark, reach: Reach }

// The cells that the brush covers when it's put down on one.
pub fn Brush.covers(self, sheet: Sheet, layout: Layout, cell: Int) -> List<Int> {
  require 0 <= cell < sheet.marks.size and layout.spots.size == sheet.marks.size
  claim every other in 0..sheet.marks.size {
    result.has(other) == match @reach {
      :letter => other == cell
      :word => sheet.cells[other].word == sheet.cells[cell].word
      :line => layout.spots[other].row == layout.spots[cell].row
        and not (@mark is :erased and sheet.is_kept(other))
    }
  }

  match @reach {
    :letter => [cell]
    :word => passage.word_around(sheet.cells, cell).cells()
    :line => {
      // The widest brush is for clearing ground, so it erases round what has been kept.
      row = row_span(layout, layout.spots[cell].row)
      row.cells().filter(other => not (@mark is :erased and sheet.is_kept(other)))
    }
  }
}

// The cells that the brush covers as it's dragged in a straight line. A quick hand reports only a
// few points, so those in between are filled in.
pub fn Brush.sweeps(self, sheet: Sheet, layout: Layout, from: Spot, to: Spot) -> List<Int> {
  var covered = Set<Int>()
  for spot in spots_between(from, to) {
    cell = @cell_under(layout, spot) else continue
    if covered.has(cell) { continue }
    for other in @covers(sheet, layout, cell) { covered.add(other) }
  }

  var cells = List<Int>()
  for cell in covered { cells.push(cell) }
  cells
}

// The mark that a single press gives. On cells that have the brush's mark, it takes that off again.
pub fn Brush.toggled_mark(self, sheet: Sheet, cells: [Int]) -> Mark {
  if cells.all(cell => sheet.marks[cell] == @mark) { :undecided } else { @mark }
}

// The cell that an arrow key leads to. Sideways, it's the next one that the brush doesn't cover
// now.
pub fn Brush.step(self, sheet: Sheet, layout: Layout, cell: Int, direction: Direction) -> Int {
  covered = match @reach {
    :letter => Span { start: cell, end: cell + 1 }
    :word => passage.word_around(sheet.cells, cell)
    :line => row_span(layout, layout.spots[cell].row)
  }

  match direction {
    :left => max(covered.start - 1, 0)
    :right => min(covered.end, sheet.cells.size - 1)
    :up => cell_in_next_row(layout, cell, false)
    :down => cell_in_next_row(layout, cell, true)
  }
}

// This goes past any empty row.
fn cell_in_next_row(layout: Layout, cell: Int, is_down: Bool) -> Int {
  here = layout.spots[cell]
  own_row = row_span(layout, here.row)
  neighbor =
    layout.spots.get(if is_down { own_row.end } else { own_row.start - 1 }) else return cell
  below = layout.first_from(Spot { row: neighbor.row, column: here.column })
  min(below, row_span(layout, neighbor.row).end - 1)
}

// A line can be picked up anywhere along it, even in a space or the margin.
pub fn Brush.cell_under(self, layout: Layout, spot: Spot) -> Int? {
  layout.cell_at(if @reach is :line { Spot { row: spot.row, column: 0 } } else { spot })
}

fn row_span(layout: Layout, row: Int) -> Span {
  Span {
    start: layout.first_from(Spot { row, column: 0 }),
    end: layout.first_from(Spot { row: row + 1, column: 0 }),
  }
}

fn spots_between(from: Spot, to: Spot) -> List<Spot> {
  (rows, columns) = (to.row - from.row, to.column - from.column)
  steps = max(1, max(rows.abs(), columns.abs()))
  List.filled_by(steps + 1, step => Spot {
    row: from.row + (2 * rows * step + steps).floor_div(2 * steps),
    column: from.column + (2 * columns * step + steps).floor_div(2 * steps),
  })
}
