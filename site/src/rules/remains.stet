// What remains of a sheet for a search to use, arranged so that a letter's cells are quick to find.
import ./passage { Span }
import ./poem { Piece }
import ./sheet { Sheet }
import ./wish { Letter }

// A letter that a way may use. A kept one starts and ends words as it does in the poem, and an
// undecided one as it does in the passage. `floor` is the earliest cell that a way can jump here
// from. `phrase_floor` is the same for a jump between words, which may pass kept punctuation.
pub data Slot {
  cell: Int,
  word: Int,
  is_kept: Bool,
  starts_word: Bool,
  ends_word: Bool,
  floor: Int,
  phrase_floor: Int,
}

// A kept word can be part of a phrase only as the whole word that it already is.
pub fn Slot.suits(self, letter: Letter) -> Bool {
  not @is_kept or (@starts_word == letter.starts_word and @ends_word == letter.ends_word)
}

pub type Remains { slots_by_key: Map<Text, List<Slot>> }

pub fn Remains.new(sheet: Sheet) -> Remains {
  Remains.within(sheet, Span { start: 0, end: sheet.cells.size })
}

pub fn Remains.within(sheet: Sheet, span: Span) -> Remains {
  is_open = open_cells(sheet)
  kept_edges = kept_word_edges(sheet)
  var slots_by_key = Map<Text, List<Slot>>(), floor = 0, phrase_floor = 0
  for cell in span.start..span.end {
    (key, word, is_kept) = (sheet.cells[cell].key, sheet.cells[cell].word, sheet.is_kept(cell))
    if is_open[cell] or kept_edges.has(cell) {
      (starts_word, ends_word) = kept_edges.get(cell)
        else (passage.starts_word(sheet.cells, cell), passage.ends_word(sheet.cells, cell))
      slot = Slot { cell, word, is_kept, starts_word, ends_word, floor, phrase_floor }
      slots_by_key.get_or_insert(key, []).push(slot)
    }

    if is_kept { floor = cell }
    if kept_edges.has(cell) { phrase_floor = cell }
  }

  Remains { slots_by_key }
}

// The slots that have this key, in reading order.
pub fn Remains.slots(self, key: Str) -> [Slot] { @slots_by_key.get(key) else return [] }

// Says of each cell whether it's an undecided letter that could be kept without changing a kept
// word. That rules out the rest of a word that has a kept letter, and all that a join passes over.
pub fn open_cells(sheet: Sheet) -> List<Bool> {
  var is_open = List.filled_by(sheet.cells.size, cell => {
    sheet.marks[cell] is :undecided and sheet.cells[cell].is_letter()
  })

  pieces = poem.pieces(sheet)
  for i, piece in pieces {
    word = passage.word_around(sheet.cells, piece.cell)
    start = if i > 0 and piece.gap is :joined { pieces[i - 1].cell } else { word.start }
    is_open[start..word.end].fill(false)
  }

  is_open
}

// Says of each kept letter whether it starts a word of the poem, and whether it ends one.
fn kept_word_edges(sheet: Sheet) -> Map<Int, (Bool, Bool)> {
  pieces = poem.pieces(sheet)
  var edges = Map<Int, (Bool, Bool)>()
  for i, piece in pieces {
    if not sheet.cells[piece.cell].is_letter() { continue }
    runs_in = i > 0 and are_one_word(sheet, pieces[i - 1], piece)
    runs_on = i + 1 < pieces.size and are_one_word(sheet, piece, pieces[i + 1])
    edges[piece.cell] = (not runs_in, not runs_on)
  }

  edges
}

fn are_one_word(sheet: Sheet, first: Piece, second: Piece) -> Bool {
  (before, after) = (sheet.cells[first.cell], sheet.cells[second.cell])
  second.gap is :joined and passage.can_share_word(before, after)
}
