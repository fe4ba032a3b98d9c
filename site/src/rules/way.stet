// A way is a suggestion: one cell for each letter of a wish. The search proposes ways, and the
// check here decides whether one may be shown or kept.
import ./passage
import ./sheet { Mark, Sheet }
import ./wish { Letter }

pub data Way { letters: List<Letter>, cells: List<Int> }

// What the poet is promised about every suggestion.
pub spec fn is_fair(way: Way, sheet: Sheet) -> Bool {
  cells = way.cells
  if cells.size == 0 or cells.size != way.letters.size { return false }

  is_usable = every cell in cells {
    0 <= cell < sheet.marks.size and sheet.marks[cell] != Mark.erased
  }

  if not is_usable { return false }

  spells_wish = every i in 0..cells.size { sheet.cells[cells[i]].key == way.letters[i].key }
  is_in_order = every i in 1..cells.size { cells[i - 1] < cells[i] }

  // A kept letter that the way jumped over would end up in the middle of the phrase.
  skips_no_kept_letter = every i in 1..cells.size {
    every cell in cells[i - 1] + 1..cells[i] {
      sheet.marks[cell] != Mark.kept or sheet.cells[cell].key == ""
    }
  }

  spells_wish and is_in_order and skips_no_kept_letter
}

pub fn Way.fits(self, sheet: Sheet) -> Bool {
  claim result == is_fair(self, sheet)

  if @cells.is_empty() or @cells.size != @letters.size { return false }
  for i, cell in @cells {
    if cell < 0 or cell >= sheet.marks.size or sheet.marks[cell] is :erased { return false }
    if sheet.cells[cell].key != @letters[i].key { return false }
  }

  for i in 1..@cells.size {
    if @cells[i - 1] >= @cells[i] { return false }
    for cell in @cells[i - 1] + 1..@cells[i] {
      if sheet.is_kept(cell) and sheet.cells[cell].is_letter() { return false }
    }
  }

  true
}

pub fn Way.is_already_kept(self, sheet: Sheet) -> Bool { @cells.all(cell => sheet.is_kept(cell)) }

// Returns false if the way doesn't fit, as when the sheet has changed since it was found.
pub fn keep(edit sheet: Sheet, way: Way) -> Bool {
  claim result == is_fair(way, old sheet)
  claim identical(sheet.cells, old sheet.cells)
  claim if not result { identical(sheet, old sheet) }
  claim if result {
    every cell in 0..sheet.marks.size {
      sheet.marks[cell] == if way.cells.has(cell) { Mark.kept } else { (old sheet.marks)[cell] }
    }
  }

  // Whatever way is passed, no mark is overruled, and nor is a gap that was chosen for a kept cell.
  claim every cell, mark in old sheet.marks { mark == Mark.undecided or sheet.marks[cell] == mark }
  claim every cell, seam in old sheet.seams {
    if (old sheet).is_kept(cell) { sheet.seams.get(cell) == seam }
  }

  if not way.fits(sheet) { return false }
  was_kept = way.cells.map(cell => sheet.is_kept(cell))
  sheet.paint(way.cells, :kept)

  // Letters that were kept already have their gaps left as they are.
  for i in 1..way.cells.size {
    (from, to) = (way.cells[i - 1], way.cells[i])
    if was_kept[i] { continue }
    is_attached = way.letters[i].is_attached
    if is_attached and sheet.cells[from].word == sheet.cells[to].word { continue }
    sheet.set_gap(from, to, if is_attached { :joined } else { :space })
  }

  true
}

// How a way gets its words, from the plainest to the most contrived.
pub type Cut = whole | inside | stitched

pub fn Way.cut(self, sheet: Sheet) -> Cut {
  var cut = Cut.whole
  for i, cell in @cells {
    if sheet.is_kept(cell) { continue }
    if @is_stitch(sheet, i) { return :stitched }
    starts_late = @letters[i].starts_word and not passage.starts_word(sheet.cells, cell)
    ends_early = @letters[i].ends_word and not passage.ends_word(sheet.cells, cell)
    if starts_late or ends_early { cut = :inside }
  }

  cut
}

// The way's letters as the passage has them, with a sign at each stitch, as in "lo·ve me".
pub fn Way.spelling(self, sheet: Sheet, stitch_sign: Str = "·") -> Text {
  var text = ""
  for i, cell in @cells {
    if i > 0 and not @letters[i].is_attached { text.add(" ") }
    if @is_stitch(sheet, i) { text.add(stitch_sign) }
    text.add(sheet.cells[cell].glyph)
  }

  text
}

// The passage's words that the way takes letters from, other than those that it uses as they are.
pub fn Way.words_cut_into(self, sheet: Sheet) -> List<Text> {
  var words = List<Text>(), start = 0
  for i, letter in @letters {
    if not letter.ends_word { continue }
    part = Way { letters: copy @letters[start..i + 1], cells: copy @cells[start..i + 1] }
    start = i + 1
    if part.cut(sheet) is not :whole { words.append(part.words_touched(sheet)) }
  }

  words
}

fn Way.words_touched(self, sheet: Sheet) -> List<Text> {
  var words = List<Text>(), end = 0
  for cell in @cells {
    if cell < end { continue }
    word = passage.word_around(sheet.cells, cell)
    words.push(passage.spelling(sheet.cells[word.start..word.end]))
    end = word.end
  }

  words
}

fn Way.is_stitch(self, sheet: Sheet, i: Int) -> Bool {
  if @letters[i].starts_word { return false }
  (from, to) = (@cells[i - 1], @cells[i])
  to > from + 1 or sheet.cells[from].word != sheet.cells[to].word
}
