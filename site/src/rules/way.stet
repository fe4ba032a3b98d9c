// A way is a suggestion: one cell for each letter of a wish, where a ligature is one letter. The
// search proposes ways, and the check here decides whether one may be shown or kept.
import ./kept_words {
  are_joined, are_one_word, is_open, is_word_end, is_word_start, lists_open_cells,
}
import ./passage
import ./sheet { Gap, Mark, Seam, Sheet }
import ./wish { Letter }

part proofs/way

pub data Way { letters: List<Letter>, cells: List<Int> }

// What the poet is promised about every suggestion. The claims of `keep` say what follows from it.
pub spec fn is_fair(way: Way, sheet: Sheet) -> Bool {
  (letters, cells) = (way.letters, way.cells)
  cells.size == letters.size
    and wish.is_phrase(letters)
    and (every i in 0..cells.size { may_land(sheet, letters[i], cells[i]) })
    and every i in 1..cells.size { may_jump(sheet, letters[i], cells[i - 1], cells[i]) }
}

// Whether it's a fair way to find these letters.
pub spec fn finds(way: Way, letters: [Letter], sheet: Sheet) -> Bool {
  is_fair(way, sheet) and wish.spells(way.letters, letters, letters.size)
}

// A kept word can be part of a phrase only as the whole word that it already is.
pub spec fn may_land(sheet: Sheet, letter: Letter, cell: Int) -> Bool {
  if not (0 <= cell < sheet.marks.size) or sheet.cells[cell].key != letter.key { return false }
  if not sheet.is_kept(cell) { return is_open(sheet, cell) }
  sheet.cells[cell].is_letter()
    and letter.starts_word == is_word_start(sheet, cell)
    and letter.ends_word == is_word_end(sheet, cell)
}

// A kept cell that's jumped over ends up inside the phrase. Only punctuation between its words may.
pub spec fn may_jump(sheet: Sheet, letter: Letter, from: Int, to: Int) -> Bool {
  0 <= from < to < sheet.marks.size and every cell in from + 1..to {
    not sheet.is_kept(cell) or (letter.starts_word and not sheet.cells[cell].is_letter())
  }
}

pub fn Way.fits(self, sheet: Sheet) -> Bool {
  claim result == is_fair(self, sheet)

  @fits_among(sheet, kept_words.open_cells(sheet))
}

// The same check, for a caller that has many ways to try, and so finds the open cells just once.
pub fn Way.fits_among(self, sheet: Sheet, open: [Bool]) -> Bool {
  proved require lists_open_cells(open, sheet)
  claim result == is_fair(self, sheet)

  if @cells.size != @letters.size or not wish.makes_phrase(@letters) { return false }
  for i, cell in @cells {
    invariant every done in 0..i { may_land(sheet, @letters[done], @cells[done]) }

    if not can_land(sheet, open, @letters[i], cell) { return false }
  }

  for i in 1..@cells.size {
    if not can_jump(sheet, @letters[i], @cells[i - 1], @cells[i]) { return false }
  }

  true
}

fn can_land(sheet: Sheet, open: [Bool], letter: Letter, cell: Int) -> Bool {
  proved require lists_open_cells(open, sheet)
  claim result == may_land(sheet, letter, cell)

  if sheet.cells.get(cell)?.key != some(letter.key) { return false }
  if not sheet.is_kept(cell) { return open[cell] }
  sheet.cells[cell].is_letter()
    and letter.starts_word == kept_words.starts_word(sheet, cell)
    and letter.ends_word == kept_words.ends_word(sheet, cell)
}

fn can_jump(sheet: Sheet, letter: Letter, from: Int, to: Int) -> Bool {
  claim result == may_jump(sheet, letter, from, to)

  if not (0 <= from < to < sheet.marks.size) { return false }
  for cell in from + 1..to {
    if sheet.is_kept(cell) and (sheet.cells[cell].is_letter() or not letter.starts_word) {
      return false
    }
  }

  true
}

pub fn Way.is_already_kept(self, sheet: Sheet) -> Bool { @cells.all(cell => sheet.is_kept(cell)) }

// Returns false if the way doesn't fit, as when the sheet has changed since it was found.
pub fn keep(edit sheet: Sheet, way: Way) -> Bool {
  claim result == is_fair(way, old sheet)
  claim identical(sheet.cells, old sheet.cells)
  claim if not result { identical(sheet, old sheet) }
  claim if result {
    every cell in 0..sheet.marks.size {
      sheet.marks[cell] == if way.cells.has(cell) { Mark.kept } else { (old sheet.marks)[cell] }
    }
  }

  claim if result { reads_as_typed(way, sheet) }

  // Whatever way is passed, no mark is overruled, and nor is a gap that was chosen for a kept cell.
  claim every cell, mark in old sheet.marks { mark == Mark.undecided or sheet.marks[cell] == mark }
  claim every cell, seam in old sheet.seams { sheet.seams.get(cell) == seam }
  claim keeps_chosen_gaps(old sheet, sheet)
  claim keeps_words_whole(old sheet, sheet)

  if not way.fits(sheet) { return false }
  spec before = sheet
  apply(edit sheet, way)
  proof words_stay_whole(way, before, sheet)
  proof chosen_gaps_stay(way, before, sheet)
  proof phrase_reads_as_typed(way, before, sheet)
  true
}

// No word of the poem is split, and none gains a letter or runs into another.
pub spec fn keeps_words_whole(before: Sheet, after: Sheet) -> Bool {
  size = before.marks.size
  every from in 0..size {
    every to in 0..size {
      (not are_joined(before, from, to) or are_joined(after, from, to))
        and if are_one_word(after, from, to) and (before.is_kept(from) or before.is_kept(to)) {
          are_one_word(before, from, to)
        }
    }
  }
}

// Each gap that the poet chose is still there, even if it now follows a new word.
pub spec fn keeps_chosen_gaps(before: Sheet, after: Sheet) -> Bool {
  every to, seam in before.seams {
    every was in 0..to {
      every now in 0..to {
        is_shown = before.are_neighbors(was, to) and before.gap_between(was, to) == seam.gap
        if is_shown and after.are_neighbors(now, to) { after.gap_between(now, to) == seam.gap }
      }
    }
  }
}

// Each of the phrase's words is a word of the poem, with no letter more and no gap inside it.
pub spec fn reads_as_typed(way: Way, sheet: Sheet) -> Bool {
  every i, letter in way.letters {
    cell = way.cells[i]
    (not letter.ends_word or is_word_end(sheet, cell))
      and if letter.starts_word {
        is_word_start(sheet, cell)
      } else {
        are_joined(sheet, way.cells[i - 1], cell)
      }
  }
}

// Keeps the way's cells, and spaces the new ones as they were typed.
fn apply(edit sheet: Sheet, way: Way) {
  proved require is_fair(way, sheet)
  claim is_outcome(way, old sheet, sheet)
  claim every cell in 0..sheet.marks.size {
    sheet.marks[cell] == if way.cells.has(cell) { Mark.kept } else { (old sheet.marks)[cell] }
  }

  proof goes_forward(way, sheet)
  was_kept = way.cells.map(cell => sheet.is_kept(cell))
  sheet.paint(way.cells, :kept)
  for i in 1..way.cells.size {
    invariant every cell in 0..sheet.marks.size {
      if (old sheet).is_kept(cell) or cell == way.cells[0] or cell > way.cells[i - 1] {
        sheet.seams.get(cell) == (old sheet.seams).get(cell)
      }
    }

    invariant every done in 1..i {
      was_kept[done] or sheet.seams.get(way.cells[done]) == typed_seam(way, old sheet, done)
    }

    if was_kept[i] { continue }
    (from, to) = (way.cells[i - 1], way.cells[i])
    if typed_gap(way.letters[i], sheet, from, to) is some(gap) { sheet.set_gap(from, to, gap) }
  }
}

// The gap to choose between two of a way's cells, or none if they're joined without one. Wide
// letters are typed with no space between them, but that mustn't run two ordinary words together.
fn typed_gap(letter: Letter, sheet: Sheet, from: Int, to: Int) -> Gap? {
  (before, after) = (sheet.cells[from], sheet.cells[to])
  if not letter.starts_word {
    return if before.word == after.word { none } else { :joined }
  }

  if not letter.is_attached or passage.can_share_word(before, after) { return :space }
  if sheet.are_touching(from, to) { none } else { :joined }
}

// How a way gets its words, from the plainest to the most contrived.
pub type Cut = whole | inside | stitched

// Whether the way's new words are whole words of the passage, with no letter left out.
pub spec fn is_uncut(way: Way, sheet: Sheet) -> Bool {
  is_fair(way, sheet) and every i, cell in way.cells {
    letter = way.letters[i]
    sheet.is_kept(cell)
      or ((not letter.ends_word or passage.ends_word(sheet.cells, cell))
        and if letter.starts_word {
          passage.starts_word(sheet.cells, cell)
        } else {
          way.cells[i - 1] == cell - 1 and not passage.starts_word(sheet.cells, cell)
        })
  }
}

pub fn Way.cut(self, sheet: Sheet) -> Cut {
  claim if is_fair(self, sheet) { (result is :whole) == is_uncut(self, sheet) }

  var cut = Cut.whole
  for i, cell in @cells {
    if sheet.is_kept(cell) { continue }
    if @is_stitch(sheet, i) { return :stitched }
    starts_late = @letters[i].starts_word and not passage.starts_word(sheet.cells, cell)
    ends_early = @letters[i].ends_word and not passage.ends_word(sheet.cells, cell)
    if starts_late or ends_early { cut = :inside }
  }

  cut
}

// How many of its letters the passage has with other accents than were typed.
pub fn Way.wrong_accents(self, sheet: Sheet) -> Int {
  var count = 0
  for i, cell in @cells {
    count += wish.count_wrong_accents(@letters[i].accented_key, sheet.cells[cell].accented_key())
  }

  count
}

// The way's letters as the passage has them, with a sign at each stitch, as in "lo·ve me".
pub fn Way.spelling(self, sheet: Sheet, stitch_sign: Str = "·") -> Text {
  var text = ""
  for i, cell in @cells {
    if i > 0 and not @letters[i].is_attached { text.add(" ") }
    if @is_stitch(sheet, i) { text.add(stitch_sign) }
    text.add(sheet.cells[cell].glyph)
  }

  text
}

// The passage's words that the way takes letters from, other than those that it uses as they are.
pub fn Way.words_cut_into(self, sheet: Sheet) -> List<Text> {
  var cut_cells = List<Int>(), start = 0
  for i, letter in @letters {
    if not letter.ends_word { continue }
    part = Way { letters: copy @letters[start..i + 1], cells: copy @cells[start..i + 1] }
    start = i + 1
    if part.cut(sheet) is not :whole { cut_cells.extend(part.cells) }
  }

  words_touched(sheet, cut_cells)
}

fn words_touched(sheet: Sheet, cells: [Int]) -> List<Text> {
  var words = List<Text>(), end = 0
  for cell in cells {
    if cell < end { continue }
    word = passage.word_around(sheet.cells, cell)
    words.push(word.spelling(sheet.cells))
    end = word.end
  }

  words
}

fn Way.is_stitch(self, sheet: Sheet, i: Int) -> Bool {
  if @letters[i].starts_word { return false }
  (from, to) = (@cells[i - 1], @cells[i])
  to > from + 1 or sheet.cells[from].word != sheet.cells[to].word
}
