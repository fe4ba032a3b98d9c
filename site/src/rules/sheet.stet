// A sheet is a passage with the poet's marks on it. A mark belongs to a cell's index, and the sheet
// knows nothing of rows or columns, so no change of layout can move one.
import json { Json }

import ./passage { Cell }

pub type Mark = undecided | kept | erased

// What stands between two kept cells in the poem.
pub table Gap | text: Str {
  joined      | ""
  space       | " "
  line_break  | "\n"
}

pub Gap is Json

// A gap that the poet has chosen to put before a cell. `from` was the kept cell before it then.
pub data Seam { from: Int, gap: Gap }

pub type Sheet {
  pub readonly cells: Frozen<List<Cell>>,
  pub readonly marks: List<Mark>,
  pub readonly seams: Map<Int, Seam> = Map(),
}
  claim @marks.size == @cells.size
  claim passage.has_numbered_words(@cells)
  // Otherwise an old join would come back when its letters were next kept for some other word.
  claim every to, seam in @seams { is_anchored(@marks, to, seam) }

pub fn Sheet.new(take cells: List<Cell>) -> Sheet {
  proved require passage.has_numbered_words(cells)
  claim result.cells == old cells and result.seams.is_empty()
  claim every mark in result.marks { mark is :undecided }

  Sheet { marks: List.filled(cells.size, Mark.undecided), cells: Frozen.of(cells) }
}

// The same passage with nothing marked.
pub fn Sheet.blank(self) -> Sheet {
  claim identical(result.cells, @cells) and result.seams.is_empty()
  claim every mark in result.marks { mark is :undecided }

  Sheet { cells: @cells, marks: List.filled(@cells.size, Mark.undecided) }
}

pub fn Sheet.is_kept(self, cell: Int) -> Bool { @marks.get(cell) == some(Mark.kept) }

// Whether these are two kept cells, and the second comes next after the first in the poem.
pub spec fn Sheet.are_neighbors(self, from: Int, to: Int) -> Bool {
  0 <= from < to < @marks.size
    and @is_kept(from)
    and @is_kept(to)
    and every cell in from + 1..to { not @is_kept(cell) }
}

pub fn Sheet.kept_before(self, cell: Int) -> Int? {
  claim if result is some(from) { 0 <= from < cell and @is_kept(from) }
  claim every other in (result else -1) + 1..cell { not @is_kept(other) }

  for from in reverse 0..cell {
    if @is_kept(from) { return from }
  }

  none
}

pub fn Sheet.kept_after(self, cell: Int) -> Int? {
  claim if result is some(to) { cell < to and @is_kept(to) }
  claim every other in cell + 1..(result else @marks.size) { not @is_kept(other) }

  for to in cell + 1..@marks.size {
    if @is_kept(to) { return to }
  }

  none
}

// Whether the second cell comes straight after the first in the passage, with no space.
pub fn Sheet.are_touching(self, from: Int, to: Int) -> Bool {
  to == from + 1 and @cells[to].lead is :nothing
}

// Whether the first cell is a pause, such as a dash, and the second is a letter that touches it.
pub fn Sheet.is_pause(self, from: Int, to: Int) -> Bool {
  @are_touching(from, to) and @cells[from].role is :pause and @cells[to].is_letter()
}

pub fn Sheet.cells_marked(self, mark: Mark) -> List<Int> {
  claim result == range_list(0, @marks.size).filter(cell => @marks[cell] == mark)
  claim every cell in result { 0 <= cell < @marks.size and @marks[cell] == mark }
  claim every cell, other in @marks { other != mark or result.has(cell) }
  claim every later in 0..result.size {
    every earlier in 0..later { result[earlier] < result[later] }
  }

  var found = List<Int>()
  for cell in 0..@marks.size {
    if @marks[cell] == mark { found.push(cell) }
  }

  found
}

pub fn Sheet.letters_marked(self, mark: Mark) -> Int {
  @cells_marked(mark).count(cell => @cells[cell].is_letter())
}

pub fn Sheet.spelling(self, cells: [Int]) -> Text { cells.map(cell => @cells[cell].glyph).join("") }

pub fn Sheet.paint(edit self, cells: [Int], mark: Mark) {
  require every cell in cells { 0 <= cell < @marks.size }
  claim identical(@cells, old @cells)
  claim every cell in 0..@marks.size {
    @marks[cell] == if cells.has(cell) { mark } else { (old @marks)[cell] }
  }

  // A chosen gap goes only when a cell that it depends on is no longer kept.
  claim every to: Int {
    @seams.get(to) == match (old @seams).get(to) {
      some(seam) if is_anchored(@marks, to, seam) => some(seam)
      else => none
    }
  }

  for cell in cells { @marks[cell] = mark }
  if mark is not :kept { @seams.retain((to, seam) => is_anchored(@marks, to, seam)) }
}

// Erases all that's undecided.
pub fn Sheet.black_out(edit self) {
  claim identical(@cells, old @cells) and identical(@seams, old @seams)
  claim every cell in 0..@marks.size {
    @marks[cell] == if (old @marks)[cell] is :kept { Mark.kept } else { Mark.erased }
  }

  for edit mark in @marks {
    if mark is :undecided { mark = :erased }
  }
}

// It does nothing if the gap isn't in the poem, as when it comes from a damaged save.
pub fn Sheet.set_gap(edit self, from: Int, to: Int, gap: Gap) {
  claim identical(@cells, old @cells) and identical(@marks, old @marks)
  claim every cell: Int {
    is_set = cell == to and is_anchored(@marks, to, Seam { from, gap })
    @seams.get(cell) == if is_set { some(Seam { from, gap }) } else { (old @seams).get(cell) }
  }

  seam = Seam { from, gap }
  if is_anchored(@marks, to, seam) { @seams[to] = seam }
}

// How two neighbors in the poem stand in the passage, and the gap that they get unless the poet has
// chosen one. With "|" for the gap, these are "wo|rd", "word|,", "—|word", "“|word", "one |two" and
// "one. |Two".
table Junction | usual: Gap {
  inside_word  | :joined
  touches_word | :joined
  after_pause  | :joined
  touches_sign | :joined
  apart        | :space
  new_clause   | :line_break
}

// The gap between two kept cells that have no other kept cell between them. One that the poet chose
// for this very pair always wins.
pub fn Sheet.gap_between(self, from: Int, to: Int) -> Gap {
  junction = @junction(from, to)
  seam = @seams.get(to) else return junction.usual
  if seam.from == from or still_wins(seam.gap, junction) { seam.gap } else { junction.usual }
}

// Whether a gap that she chose still wins, now that another cell comes before it. She chose it for
// another pair, so it no longer joins or splits a word, or parts one from the sign that opens it.
// A new line outlasts keeping a pause. A space doesn't, since every wish sets one.
table still_wins(chosen: Gap, junction: Junction) -> Bool {
  :joined     | _                                      => false
  _           | :touches_word or :apart or :new_clause => true
  :line_break | :after_pause                           => true
  _           | _                                      => false
}

fn Sheet.junction(self, from: Int, to: Int) -> Junction {
  (before, after) = (@cells[from], @cells[to])
  if before.word == after.word { return :inside_word }

  // A stop ends its line, once the stops and closers that touch it have come.
  is_touching = @are_touching(from, to)
  trails = is_touching and after.role is :stop | :closer
  if not trails and not before.is_letter() and ends_sentence(@cells, @marks, from) {
    return :new_clause
  }

  if not is_touching {
    return if before.clause == after.clause { :apart } else { :new_clause }
  }

  if before.is_letter() { return :touches_word }
  if @is_pause(from, to) { :after_pause } else { :touches_sign }
}

// Whether it's a stop, or a closer that follows a kept stop with only kept closers between, and no
// space.
fn ends_sentence(cells: [Cell], marks: [Mark], cell: Int) -> Bool {
  require 0 <= cell < cells.size and marks.size == cells.size
  claim result == any stop in 0..cell + 1 {
    cells[stop].role is :stop
      and every sign in stop..cell { is_sign_before_closer(cells, marks, sign) }
  }

  var at = cell
  while at > 0 and is_sign_before_closer(cells, marks, at - 1) { at -= 1 }
  cells[at].role is :stop
}

// Whether it's a kept sign that a closer touches.
fn is_sign_before_closer(cells: [Cell], marks: [Mark], cell: Int) -> Bool {
  next = cells[cell + 1]
  next.role is :closer
    and next.lead is :nothing
    and marks[cell] is :kept
    and not cells[cell].is_letter()
}

// A seam needs the cell after it to be kept, and a join needs the one before it too.
pub fn is_anchored(marks: [Mark], to: Int, seam: Seam) -> Bool {
  kept = some(Mark.kept)
  marks.get(to) == kept and (seam.gap is not :joined or marks.get(seam.from) == kept)
}
