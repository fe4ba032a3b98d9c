// Lays a passage out in a grid. It's given the cells and never the marks, so a new width can only
// move a cell and its mark together.
import ./passage { Cell }

pub const min_width = 20
pub const max_width = 90

pub type Width = Int where min_width <= it <= max_width

pub data Spot { row: Int, column: Int }

pub fn Spot.is_before(self, other: Spot) -> Bool {
  @row < other.row or (@row == other.row and @column < other.column)
}

// `spots[i]` is where cell i goes.
pub type Layout { pub readonly width: Width, pub readonly spots: List<Spot> }
  // Every cell is on the page.
  claim every spot in @spots { spot.row >= 0 and 0 <= spot.column < @width }
  // The page reads in the passage's order, so no two cells share a spot.
  claim every later in 0..@spots.size {
    every earlier in 0..later { @spots[earlier].is_before(@spots[later]) }
  }

pub fn Layout.new(cells: [Cell], width: Width) -> Layout {
  claim result.width == width and result.spots.size == cells.size

  var spots = List<Spot>(), row = 0, column = 0
  for i, cell in cells {
    if cell.lead is :paragraph {
      row += 2
      column = 0
    } else if cell.lead is :space {
      column += 1
    }

    // A word moves down whole, unless it's too long for any row.
    needed = if cell.lead is :space { unbroken_length(cells, i) } else { 1 }
    if column >= width or (column + needed > width and needed <= width) {
      row += 1
      column = 0
    }

    spots.push(Spot { row, column })
    column += 1
  }

  Layout { width, spots }
}

pub fn Layout.row_count(self) -> Int { (@spots.last() else return 0).row + 1 }

pub fn Layout.cell_at(self, spot: Spot) -> Int? {
  claim every cell in 0..@spots.size { (result == some(cell)) == (@spots[cell] == spot) }
  claim if result is some(cell) { 0 <= cell < @spots.size }

  cell = @first_from(spot)
  if @spots.get(cell) == some(spot) { cell } else { none }
}

// The first cell that's at this spot or after it, or the number of cells if there's none.
pub fn Layout.first_from(self, spot: Spot) -> Int {
  @spots.partition_point(other => other.is_before(spot))
}

// The number of cells from `start` to the next white space.
fn unbroken_length(cells: [Cell], start: Int) -> Int {
  var end = start + 1
  while end < cells.size and cells[end].lead is :nothing { end += 1 }
  end - start
}
