// What the slots say about the sheet that they were made from.
part of remains

spec fn is_usable(sheet: Sheet, cell: Int) -> Bool {
  if sheet.is_kept(cell) { sheet.cells[cell].is_letter() } else { is_open(sheet, cell) }
}

// Every usable cell from `start` up to `end` has a slot, under its key.
spec fn lists_slots(
  slots_by_key: Map<Text, List<Slot>>,
  longest_key: Int,
  sheet: Sheet,
  start: Int,
  end: Int,
) -> Bool {
  0 <= start
    and end <= sheet.marks.size
    and (every key, slots in slots_by_key {
      is_ascending(slots) and every slot in slots {
        start <= slot.cell < end
          and sheet.cells[slot.cell].key == key
          and is_true_slot(slot, sheet, start)
      }
    })
    and every cell in start..end {
      key = sheet.cells[cell].key
      if is_usable(sheet, cell) {
        key.size <= longest_key and slots_by_key.get(key) is some(slots) and has_cell(slots, cell)
      }
    }
}

spec fn is_true_slot(slot: Slot, sheet: Sheet, start: Int) -> Bool {
  cell = slot.cell
  0 <= start <= cell < sheet.marks.size
    and is_usable(sheet, cell)
    and slot.is_kept == sheet.is_kept(cell)
    and (not slot.is_kept
      or (slot.starts_word == is_word_start(sheet, cell)
        and slot.ends_word == is_word_end(sheet, cell)))
    and is_floor(slot.floor, sheet, start, cell, false)
    and is_floor(slot.phrase_floor, sheet, start, cell, true)
}

// `floor` is the last cell from `start` up to `end` that can't be jumped, or 0 if there's none.
spec fn is_floor(floor: Int, sheet: Sheet, start: Int, end: Int, passes_punctuation: Bool) -> Bool {
  (floor == 0 or (start <= floor < end and blocks(sheet, floor, passes_punctuation)))
    and every cell in start..end { cell <= floor or not blocks(sheet, cell, passes_punctuation) }
}

spec fn blocks(sheet: Sheet, cell: Int, passes_punctuation: Bool) -> Bool {
  sheet.is_kept(cell) and (sheet.cells[cell].is_letter() or not passes_punctuation)
}
