// Rejoining takes hyphens off the page, so the cells after them get new numbers. A shift carries a
// sheet's marks and gaps over to those.
import ./breaks { hyphens }
import ./sheet { Mark, Seam, Sheet }

// What a seam follows once the hyphen before it has gone, if nothing earlier is kept.
const no_cell = -1

// `before` and `after` are blank sheets of the passage as it was and as it is. `places` has each
// old cell's new number, or none if it's gone.
pub type Shift {
  pub readonly before: Sheet,
  pub readonly after: Sheet,
  pub readonly places: List<Int?>,
}

// This is none unless the new cells are the old ones less some hyphens. It needs nothing else, so
// it serves for words that were rejoined in another tab, or at several times.
pub fn Shift.between(broken: Sheet, rejoined: Sheet) -> Shift? {
  var places = List<Int?>(), next = 0
  for cell in broken.cells {
    if next < rejoined.cells.size and rejoined.cells[next].glyph == cell.glyph {
      places.push(next)
      next += 1
    } else if hyphens.has(cell.glyph) {
      places.push(none)
    } else {
      return none
    }
  }

  if next < rejoined.cells.size { return none }
  Shift { before: broken.blank(), after: rejoined.blank(), places }
}

// The new number of this cell, or of the first after it that's left. It may be past the end.
pub fn Shift.place_from(self, cell: Int) -> Int {
  for later in cell..@places.size {
    if @places[later] is some(place) { return place }
  }

  @after.cells.size
}

pub fn Shift.carry(self, sheet: Sheet) -> Sheet {
  require sheet.cells.size == @places.size

  var carried = copy @after
  carried.paint(@places_marked(sheet, :kept), :kept)
  carried.paint(@places_marked(sheet, :erased), :erased)
  for to, seam in sheet.seams {
    place = @places[to] else continue
    from = @carry_from(sheet, seam) else continue
    carried.set_gap(from, place, seam.gap)
  }

  carried
}

fn Shift.places_marked(self, sheet: Sheet, mark: Mark) -> List<Int> {
  sheet.cells_marked(mark).filter_map(cell => @places[cell])
}

// The cell that a seam now follows. If it followed a hyphen that's gone, that's the kept cell
// before the hyphen. But a join mustn't run two words together, so it ends unless that was joined
// too.
fn Shift.carry_from(self, sheet: Sheet, seam: Seam) -> Int? {
  if not (0 <= seam.from < @places.size) { return no_cell }
  var from = seam.from
  loop {
    if @places[from] is some(place) { return place }
    earlier = sheet.kept_before(from) else return no_cell
    if seam.gap is :joined and sheet.gap_between(earlier, from) is not :joined { return none }
    from = earlier
  }
}
