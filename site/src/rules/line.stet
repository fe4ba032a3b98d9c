// A line of one draft's poem, which another draft of the same passage may take. In this file,
// `source` is the sheet that the line comes from, and `sheet` is the one that would take it.
import ./kept_words {
  are_joined, are_one_word, is_inside_join, is_open, is_word_end, is_word_start, lists_open_cells,
}
import ./passage { Span }
import ./poem
import ./sheet { Gap, Mark, Sheet }
import ./way { keeps_chosen_gaps, keeps_words_whole }

part proofs/line

// It has the cells from `first` to `last` that its own draft keeps.
pub data Line { key first: Int, last: Int, text: Text }

pub fn Line.spans(self, cell: Int) -> Bool { @first <= cell <= @last }

pub fn Line.cells(self, source: Sheet) -> List<Int> {
  claim every cell: Int { result.has(cell) == (@spans(cell) and source.is_kept(cell)) }

  Span { start: @first, end: @last + 1 }.cells().filter(cell => source.is_kept(cell))
}

// It runs from one new line of the poem to the next, or to an end of the poem.
pub spec fn is_line(line: Line, sheet: Sheet) -> Bool {
  is_line_so_far(line, sheet) and ends_line(sheet, line.last)
}

spec fn is_line_so_far(line: Line, sheet: Sheet) -> Bool {
  line.first <= line.last
    and sheet.is_kept(line.first)
    and sheet.is_kept(line.last)
    and every to in line.first..line.last + 1 {
      every from in 0..to {
        not sheet.are_neighbors(from, to)
          or (sheet.gap_between(from, to) is :line_break) == (to == line.first)
      }
    }
}

spec fn ends_line(sheet: Sheet, cell: Int) -> Bool {
  every to in cell + 1..sheet.marks.size {
    not sheet.are_neighbors(cell, to) or sheet.gap_between(cell, to) is :line_break
  }
}

pub fn lines(sheet: Sheet) -> List<Line> {
  claim every line in result { is_line(line, sheet) }
  claim every cell in 0..sheet.marks.size {
    not sheet.is_kept(cell) or any line in result { line.spans(cell) }
  }

  var found = List<Line>()
  pieces = poem.pieces(sheet)
  for at, piece in pieces {
    invariant found.is_empty() == (at == 0)
    invariant at == 0 or found[found.size - 1].last == pieces[at - 1].cell
    invariant every line in found { is_line_so_far(line, sheet) }
    invariant every i in 0..found.size - 1 { ends_line(sheet, found[i].last) }
    invariant every done in pieces[..at] {
      any line in found { line.spans(done.cell) }
    }

    if found.is_empty() or piece.gap is :line_break {
      found.push(Line { first: piece.cell, last: piece.cell, text: piece.glyph })
    } else {
      edit line = found[found.size - 1]
      line.text.add("{piece.gap.text}{piece.glyph}")
      line.last = piece.cell
    }
  }

  found
}

// A line is as fair as a way has to be, and doesn't jump even punctuation.
pub spec fn is_fair(line: Line, source: Sheet, sheet: Sheet) -> Bool {
  every cell in line.first..line.last + 1 { is_fair_at(cell, source, sheet) }
}

pub spec fn is_fair_at(cell: Int, source: Sheet, sheet: Sheet) -> Bool {
  if not source.is_kept(cell) { return not sheet.is_kept(cell) }
  if sheet.is_kept(cell) {
    return is_word_start(sheet, cell) == is_word_start(source, cell)
      and is_word_end(sheet, cell) == is_word_end(source, cell)
  }

  if sheet.cells[cell].is_letter() { return is_open(sheet, cell) }
  sheet.marks[cell] == Mark.undecided and not is_inside_join(sheet, cell)
}

pub spec fn is_already_kept(line: Line, source: Sheet, sheet: Sheet) -> Bool {
  every cell in line.first..line.last + 1 { not source.is_kept(cell) or sheet.is_kept(cell) }
}

// If a line has several faults, it's refused for the one that comes first here.
pub type Fault = erased | jumps | splits | grows | inside_join | rest_of_word

pub type Verdict = free | already_kept | refused(Fault, cell: Int)

// What's worked out once for a sheet, however many lines are tried on it.
pub type Room { sheet: Sheet, open: List<Bool>, inside_joins: List<Bool> }
  claim lists_open_cells(@open, @sheet) and @inside_joins.size == @open.size
  claim every cell in 0..@open.size { @inside_joins[cell] == is_inside_join(@sheet, cell) }

pub fn Room.new(sheet: Sheet) -> Room {
  claim identical(result.sheet, sheet)

  Room {
    sheet,
    open: kept_words.open_cells(sheet),
    inside_joins: kept_words.cells_inside_joins(sheet),
  }
}

pub fn Room.verdict(self, line: Line, source: Sheet) -> Verdict {
  require source.marks.size == @sheet.marks.size
  claim (result is :already_kept) == is_already_kept(line, source, @sheet)
  claim (result is :free)
    == (is_fair(line, source, @sheet) and not is_already_kept(line, source, @sheet))

  var verdict = Verdict.free, has_new_cell = false
  for cell in line.first..line.last + 1 {
    if source.is_kept(cell) and not @sheet.is_kept(cell) { has_new_cell = true }
    fault = @fault_at(cell, source) else continue
    if verdict is :refused(earlier, _) and Int(earlier) <= Int(fault) { continue }
    verdict = :refused(fault, cell)
  }

  if has_new_cell { verdict } else { :already_kept }
}

fn Room.fault_at(self, cell: Int, source: Sheet) -> Fault? {
  claim (result is none) == is_fair_at(cell, source, @sheet)

  if not source.is_kept(cell) {
    return if @sheet.is_kept(cell) { :jumps } else { none }
  }

  if @sheet.is_kept(cell) { return reshaping(cell, source, @sheet) }
  if @sheet.marks[cell] is :erased { return :erased }
  if @inside_joins[cell] { return :inside_join }
  if @sheet.cells[cell].is_letter() and not @open[cell] { :rest_of_word } else { none }
}

// What the line would do to the word of a cell that both sheets keep.
fn reshaping(cell: Int, source: Sheet, sheet: Sheet) -> Fault? {
  (starts, ends) = (kept_words.starts_word(sheet, cell), kept_words.ends_word(sheet, cell))
  if starts != kept_words.starts_word(source, cell) {
    return if starts { :grows } else { :splits }
  }

  if ends != kept_words.ends_word(source, cell) {
    return if ends { :grows } else { :splits }
  }

  none
}

// Takes the line into the sheet. Returns false if it isn't free to take.
pub fn keep(edit sheet: Sheet, line: Line, source: Sheet) -> Bool {
  require source.cells == sheet.cells
  claim result
    == (is_fair(line, source, old sheet) and not is_already_kept(line, source, old sheet))
  claim identical(sheet.cells, old sheet.cells)
  claim if not result { identical(sheet, old sheet) }
  claim if result {
    every cell in 0..sheet.marks.size {
      is_taken = line.spans(cell) and source.is_kept(cell)
      sheet.marks[cell] == if is_taken { Mark.kept } else { (old sheet.marks)[cell] }
    }
  }

  claim if result { has_taken_gaps(line, source, old sheet, sheet) }

  // Whatever line is passed, no mark is overruled, nor a chosen gap, and no kept word is changed.
  claim every cell, mark in old sheet.marks { mark == Mark.undecided or sheet.marks[cell] == mark }
  claim keeps_chosen_gaps(old sheet, sheet)
  claim keeps_words_whole(old sheet, sheet)

  if Room(sheet).verdict(line, source) is not :free { return false }
  spec before = sheet
  apply(edit sheet, line, source)
  proof words_stay_whole(line, source, before, sheet)
  proof chosen_gaps_stay(line, source, before, sheet)
  true
}

pub spec fn has_taken_gaps(line: Line, source: Sheet, before: Sheet, after: Sheet) -> Bool {
  every to in 0..after.marks.size {
    every from in 0..to {
      not after.are_neighbors(from, to)
        or after.gap_between(from, to) == taken_gap(line, source, before, from, to)
    }
  }
}

// Apart from those that have to stand, the gaps in the line are its own, the nearest break on each
// side of it is a new line, and the rest are as they were.
spec fn taken_gap(line: Line, source: Sheet, before: Sheet, from: Int, to: Int) -> Gap {
  is_apart =
    to < kept_words.run_start(before, line.first) or from > kept_words.run_end(before, line.last)
  if is_apart { return before.gap_between(from, to) }
  if standing_gap(before, from, to) is some(gap) { return gap }
  if line.spans(from) and line.spans(to) { source.gap_between(from, to) } else { :line_break }
}

fn apply(edit sheet: Sheet, line: Line, source: Sheet) {
  proved require source.cells == sheet.cells
  claim identical(sheet.cells, old sheet.cells)
  claim every cell in 0..sheet.marks.size {
    is_taken = line.spans(cell) and source.is_kept(cell)
    sheet.marks[cell] == if is_taken { Mark.kept } else { (old sheet.marks)[cell] }
  }

  claim has_taken_gaps(line, source, old sheet, sheet)

  before = copy sheet
  (start, end) = (kept_words.run_start(before, line.first), kept_words.run_end(before, line.last))
  sheet.paint(line.cells(source), :kept)
  kept = sheet.cells_marked(:kept)
  for i in 1..kept.size {
    invariant every cell in 0..sheet.marks.size {
      cell <= (kept.get(i - 1) else -1) or sheet.seams.get(cell) == before.seams.get(cell)
    }

    invariant every done in 1..i {
      sheet.gap_between(kept[done - 1], kept[done])
        == taken_gap(line, source, before, kept[done - 1], kept[done])
    }

    (from, to) = (kept[i - 1], kept[i])
    is_inside = line.spans(from) and line.spans(to)

    // Even a gap that's apart from the line may have to be set, if the line's stop would break it.
    gap = if to < start or from > end {
      before.gap_between(from, to)
    } else {
      standing_gap(before, from, to)
        else if is_inside { source.gap_between(from, to) } else { Gap.line_break }
    }

    // A gap that's right already isn't recorded, so that it won't count as one that she chose.
    if sheet.gap_between(from, to) != gap { sheet.set_gap(from, to, gap) }
  }
}

// The gap before `to` that a line has to leave, when `from` comes to be the kept cell before it.
// That's one that the poet chose, or any join that the poem has.
fn standing_gap(sheet: Sheet, from: Int, to: Int) -> Gap? {
  claim if result is some(gap) {
    sheet.seams.get(to)?.gap == some(gap)
      or (gap is :joined and any was in 0..to { are_joined(sheet, was, to) })
  }

  if not sheet.is_kept(to) { return none }
  chosen = sheet.seams.get(to)?.gap
  if sheet.kept_before(to) is some(neighbor) {
    shown = sheet.gap_between(neighbor, to)
    if shown is :joined or some(shown) == chosen { return shown }
  }

  // A space or a new line that she chose shows again when a word is put before it.
  gap = sheet.gap_between(from, to)
  if gap is not :joined and some(gap) == chosen { gap } else { none }
}
