// What remains of a sheet for a search to use, arranged so that a letter's cells are quick to find.
import ./kept_words
import ./passage { Span }
import ./sheet { Sheet }
import ./wish { Letter }

// A letter that a way may use. A kept one starts and ends words as it does in the poem, and an
// undecided one as it does in the passage. `floor` is the earliest cell that a way can jump here
// from. `phrase_floor` is the same for a jump between words, which may pass kept punctuation.
pub data Slot {
  cell: Int,
  word: Int,
  is_kept: Bool,
  starts_word: Bool,
  ends_word: Bool,
  floor: Int,
  phrase_floor: Int,
}

// A kept word can be part of a phrase only as the whole word that it already is.
pub fn Slot.suits(self, letter: Letter) -> Bool {
  not @is_kept or (@starts_word == letter.starts_word and @ends_word == letter.ends_word)
}

// `longest_key` is in bytes, so no cell here spells more letters than that.
pub type Remains { slots_by_key: Map<Text, List<Slot>>, pub readonly longest_key: Int }

pub fn Remains.new(sheet: Sheet) -> Remains {
  Remains.within(sheet, Span { start: 0, end: sheet.cells.size })
}

pub fn Remains.within(sheet: Sheet, span: Span) -> Remains {
  is_open = kept_words.open_cells(sheet)
  var slots_by_key = Map<Text, List<Slot>>(), floor = 0, phrase_floor = 0, longest_key = 0
  for cell in span.start..span.end {
    (key, word, is_kept) = (sheet.cells[cell].key, sheet.cells[cell].word, sheet.is_kept(cell))
    is_kept_letter = is_kept and sheet.cells[cell].is_letter()
    if is_open[cell] or is_kept_letter {
      (starts_word, ends_word) = if is_kept {
        (kept_words.starts_word(sheet, cell), kept_words.ends_word(sheet, cell))
      } else {
        (passage.starts_word(sheet.cells, cell), passage.ends_word(sheet.cells, cell))
      }

      slot = Slot { cell, word, is_kept, starts_word, ends_word, floor, phrase_floor }
      slots_by_key.get_or_insert(key, []).push(slot)
      longest_key = max(longest_key, key.size)
    }

    if is_kept { floor = cell }
    if is_kept_letter { phrase_floor = cell }
  }

  Remains { slots_by_key, longest_key }
}

// The slots that have this key, in reading order.
pub fn Remains.slots(self, key: Str) -> [Slot] { @slots_by_key.get(key) else return [] }
