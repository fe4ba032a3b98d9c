// What remains of a sheet for a search to use, arranged so that a letter's cells are quick to find.
import ./kept_words { is_open, is_word_end, is_word_start }
import ./passage { Span }
import ./sheet { Sheet }
import ./way { may_jump, may_land }
import ./wish { Letter }

part proofs/remains

// A letter that a way may use. A kept one starts and ends words as it does in the poem, and an
// undecided one as it does in the passage. `floor` is the earliest cell that a way can jump here
// from. `phrase_floor` is the same for a jump between words, which may pass kept punctuation.
pub data Slot {
  cell: Int,
  word: Int,
  is_kept: Bool,
  starts_word: Bool,
  ends_word: Bool,
  floor: Int,
  phrase_floor: Int,
}

// A kept word can be part of a phrase only as the whole word that it already is.
pub fn Slot.suits(self, letter: Letter) -> Bool {
  not @is_kept or (@starts_word == letter.starts_word and @ends_word == letter.ends_word)
}

pub fn Slot.floor_for(self, letter: Letter) -> Int {
  if letter.starts_word { @phrase_floor } else { @floor }
}

// `longest_key` is in bytes, so no cell here spells more letters than that.
pub type Remains {
  slots_by_key: Map<Text, List<Slot>>,
  pub readonly longest_key: Int,
  pub readonly span: Span,
  pub readonly sheet: ProofOnly<Sheet>,
}
  claim 0 <= @span.start and @span.end <= @sheet.marks.size
  claim lists_slots(@slots_by_key, @longest_key, @sheet, @span.start, @span.end)

pub fn Remains.new(sheet: Sheet) -> Remains {
  claim identical(result.sheet, sheet) and result.span == Span { start: 0, end: sheet.marks.size }

  Remains.within(sheet, Span { start: 0, end: sheet.cells.size })
}

pub fn Remains.within(sheet: Sheet, span: Span) -> Remains {
  require 0 <= span.start <= span.end <= sheet.marks.size
  claim identical(result.sheet, sheet) and result.span == span

  open = kept_words.open_cells(sheet)
  var slots_by_key = Map<Text, List<Slot>>(), floor = 0, phrase_floor = 0, longest_key = 0
  for cell in span.start..span.end {
    invariant lists_slots(slots_by_key, longest_key, sheet, span.start, cell)
    invariant is_floor(floor, sheet, span.start, cell, false)
    invariant is_floor(phrase_floor, sheet, span.start, cell, true)

    (key, word, is_kept) = (sheet.cells[cell].key, sheet.cells[cell].word, sheet.is_kept(cell))
    is_kept_letter = is_kept and sheet.cells[cell].is_letter()
    if open[cell] or is_kept_letter {
      (starts_word, ends_word) = if is_kept {
        (kept_words.starts_word(sheet, cell), kept_words.ends_word(sheet, cell))
      } else {
        (passage.starts_word(sheet.cells, cell), passage.ends_word(sheet.cells, cell))
      }

      slot = Slot { cell, word, is_kept, starts_word, ends_word, floor, phrase_floor }
      prove is_true_slot(slot, sheet, span.start)
      slots_by_key.get_or_insert(key, []).push(slot)
      longest_key = max(longest_key, key.size)
    }

    if is_kept { floor = cell }
    if is_kept_letter { phrase_floor = cell }
  }

  Remains { slots_by_key, longest_key, span, sheet: proof_only(sheet) }
}

// The slots that have this letter's key, in reading order.
pub fn Remains.slots(self, letter: Letter) -> [Slot] {
  claim are_slots_for(result, letter, self)

  @slots_by_key.get(letter.key) else return []
}

// The slots that suit the letter are just the cells where a fair way may put it, and each one's
// floor allows just the jumps that a fair way may make.
pub spec fn are_slots_for(slots: [Slot], letter: Letter, remains: Remains) -> Bool {
  (sheet, span) = (remains.sheet, remains.span)
  is_ascending(slots)
    and (every slot in slots {
      span.has(slot.cell)
        and slot.suits(letter) == may_land(sheet, letter, slot.cell)
        and every from in span.start..slot.cell {
          (from >= slot.floor_for(letter)) == may_jump(sheet, letter, from, slot.cell)
        }
    })
    and every cell in span.start..span.end {
      not may_land(sheet, letter, cell) or has_cell(slots, cell)
    }
}

spec fn is_ascending(slots: [Slot]) -> Bool {
  every later in 0..slots.size {
    every earlier in 0..later { slots[earlier].cell < slots[later].cell }
  }
}

spec fn has_cell(slots: [Slot], cell: Int) -> Bool {
  any slot in slots { slot.cell == cell }
}
