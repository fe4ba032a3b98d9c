// Rejoining takes hyphens off the page, so the cells after them get new numbers. A shift carries a
// sheet's marks and gaps over to those.
import ./breaks { hyphens }
import ./passage
import ./sheet { Mark, Seam, Sheet }

// What a seam follows once the hyphen before it has gone, if nothing earlier is kept.
const no_cell = -1

// `before` and `after` are blank sheets of the passage as it was and as it is. `places` has each
// old cell's new number, or none if it's gone.
pub type Shift {
  pub readonly before: Sheet,
  pub readonly after: Sheet,
  pub readonly places: List<Int?>,
}
  claim @places.size == @before.cells.size
  claim @after.seams.is_empty() and every mark in @after.marks { mark is :undecided }
  // Only hyphens go, nothing is added, and the rest keep their order.
  claim every cell, place in @places {
    match place {
      some(now) =>
        0 <= now < @after.cells.size and @after.cells[now].glyph == @before.cells[cell].glyph
      none => hyphens.has(@before.cells[cell].glyph)
    }
  }
  claim every now in 0..@after.cells.size { @places.has(some(now)) }
  claim is_in_order(@places)

spec fn is_in_order(places: [Int?]) -> Bool {
  every later in 0..places.size {
    every earlier in 0..later {
      if places[earlier] is some(first) and places[later] is some(second) { first < second }
    }
  }
}

// This is none unless the new cells are the old ones less some hyphens. It needs nothing else, so
// it serves for words that were rejoined in another tab, or at several times.
pub fn Shift.between(broken: Sheet, rejoined: Sheet) -> Shift? {
  claim if result is some(shift) {
    shift.before.cells == broken.cells and shift.after.cells == rejoined.cells
  }

  var places = List<Int?>(), next = 0
  for cell in broken.cells {
    if next < rejoined.cells.size and rejoined.cells[next].glyph == cell.glyph {
      places.push(next)
      next += 1
    } else if hyphens.has(cell.glyph) {
      places.push(none)
    } else {
      return none
    }
  }

  if next < rejoined.cells.size { return none }
  Shift { before: broken.blank(), after: rejoined.blank(), places }
}

pub fn Shift.of_rejoining(broken: Str, rejoined: Str) -> Shift {
  claim result.before.cells == passage.read(broken) and result.after.cells == passage.read(rejoined)

  Shift.between(Sheet(passage.read(broken)), Sheet(passage.read(rejoined)))
    else panic("rejoining takes only hyphens off the page")
}

// The new number of this cell, or of the first after it that's left. It may be past the end.
pub fn Shift.place_from(self, cell: Int) -> Int {
  for later in cell..@places.size {
    if @places[later] is some(place) { return place }
  }

  @after.cells.size
}

pub fn Shift.carry(self, sheet: Sheet) -> Sheet {
  require sheet.cells.size == @places.size
  claim result.cells == @after.cells
  claim every cell, place in @places {
    if place is some(now) { result.marks[now] == sheet.marks[cell] }
  }

  claim every to, seam in sheet.seams { @keeps_seam(result, to, seam) }

  // No gap is chosen for her.
  claim every cell, place in @places {
    if place is some(now) and result.seams.get(now) is some(seam) {
      sheet.seams.get(cell)?.gap == some(seam.gap)
    }
  }

  var carried = copy @after
  carried.paint(@places_marked(sheet, :kept), :kept)
  carried.paint(@places_marked(sheet, :erased), :erased)
  prove every cell, place in @places {
    if place is some(now) { carried.marks[now] == sheet.marks[cell] }
  }

  for to, seam in sheet.seams {
    invariant every done, set in sheet.seams { _rest.has(done) or @keeps_seam(carried, done, set) }

    place = @places[to] else continue
    from = @carry_from(sheet, seam) else continue
    prove carried.is_kept(place)
    prove every other, now in @places { other == to or now != some(place) }
    carried.set_gap(from, place, seam.gap)
    prove @keeps_seam(carried, to, seam)
  }

  carried
}

// A chosen gap stays before its letter. Only a join to a hyphen that has gone may end.
spec fn Shift.keeps_seam(self, carried: Sheet, to: Int, seam: Seam) -> Bool {
  now = @places[to] else return true
  if @places.get(seam.from) is some(some(from)) {
    carried.seams.get(now) == Seam { from, gap: seam.gap }
  } else {
    seam.gap is :joined or carried.seams.get(now)?.gap == some(seam.gap)
  }
}

fn Shift.places_marked(self, sheet: Sheet, mark: Mark) -> List<Int> {
  sheet.cells_marked(mark).filter_map(cell => @places[cell])
}

// The cell that a seam now follows. If it followed a hyphen that's gone, that's the kept cell
// before the hyphen. But a join mustn't run two words together, so it ends unless that was joined
// too.
fn Shift.carry_from(self, sheet: Sheet, seam: Seam) -> Int? {
  claim if @places.get(seam.from) is some(some(place)) { result == place }
  claim result is not none or seam.gap is :joined

  if not (0 <= seam.from < @places.size) { return no_cell }
  var from = seam.from
  loop {
    if @places[from] is some(place) { return place }
    earlier = sheet.kept_before(from) else return no_cell
    if seam.gap is :joined and sheet.gap_between(earlier, from) is not :joined { return none }
    from = earlier
  }
}
