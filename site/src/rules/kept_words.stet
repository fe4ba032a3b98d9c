// Where the poem's words begin and end, and which letters can be kept without changing any of them.
import ./passage
import ./sheet { Mark, Sheet }

// Whether two kept cells follow each other in the poem with no gap.
pub spec fn are_joined(sheet: Sheet, from: Int, to: Int) -> Bool {
  sheet.are_neighbors(from, to) and sheet.gap_between(from, to) is :joined
}

// Whether two kept letters follow each other in one word of the poem.
pub spec fn are_one_word(sheet: Sheet, from: Int, to: Int) -> Bool {
  are_joined(sheet, from, to) and passage.can_share_word(sheet.cells[from], sheet.cells[to])
}

pub spec fn is_word_start(sheet: Sheet, cell: Int) -> Bool {
  every from in 0..cell { not are_one_word(sheet, from, cell) }
}

pub spec fn is_word_end(sheet: Sheet, cell: Int) -> Bool {
  every to in cell + 1..sheet.marks.size { not are_one_word(sheet, cell, to) }
}

// An open cell is an undecided letter that could be kept without changing a kept word. That rules
// out the rest of a word that has a kept letter, and all that a join passes over.
pub spec fn is_open(sheet: Sheet, cell: Int) -> Bool {
  size = sheet.marks.size
  0 <= cell < size
    and sheet.marks[cell] == Mark.undecided
    and sheet.cells[cell].is_letter()
    and (every other in 0..size {
      not sheet.is_kept(other) or sheet.cells[other].word != sheet.cells[cell].word
    })
    and every from in 0..cell {
      every to in cell + 1..size { not are_joined(sheet, from, to) }
    }
}

pub spec fn lists_open_cells(open: [Bool], sheet: Sheet) -> Bool {
  open.size == sheet.marks.size
    and every cell in 0..open.size { open[cell] == is_open(sheet, cell) }
}

pub fn open_cells(sheet: Sheet) -> List<Bool> {
  claim lists_open_cells(result, sheet)

  var open = List.filled_by(sheet.cells.size, cell => {
    sheet.marks[cell] is :undecided and sheet.cells[cell].is_letter()
  })

  kept = sheet.cells_marked(:kept)
  for i, cell in kept {
    invariant every other in 0..open.size { open[other] or not is_open(sheet, other) }
    invariant every other in 0..open.size {
      if open[other] {
        sheet.marks[other] == Mark.undecided
          and sheet.cells[other].is_letter()
          and (every done in 0..i { sheet.cells[kept[done]].word != sheet.cells[other].word })
          and (every done in 1..i {
            not (kept[done - 1] < other < kept[done]
              and are_joined(sheet, kept[done - 1], kept[done]))
          })
      }
    }

    word = passage.word_around(sheet.cells, cell)
    open[word.start..word.end].fill(false)
    if i > 0 and sheet.gap_between(kept[i - 1], cell) is :joined {
      open[kept[i - 1]..cell].fill(false)
    }
  }

  open
}

pub spec fn is_inside_join(sheet: Sheet, cell: Int) -> Bool {
  any from in 0..cell {
    any to in cell + 1..sheet.marks.size { are_joined(sheet, from, to) }
  }
}

// Which cells a join passes over. Unlike `open_cells`, this covers punctuation too.
pub fn cells_inside_joins(sheet: Sheet) -> List<Bool> {
  claim result.size == sheet.marks.size
  claim every cell in 0..result.size { result[cell] == is_inside_join(sheet, cell) }

  var inside = List.filled(sheet.marks.size, false)
  kept = sheet.cells_marked(:kept)
  for i in 1..kept.size {
    invariant every cell in 0..inside.size {
      inside[cell] == (cell < (kept.get(i - 1) else 0) and is_inside_join(sheet, cell))
    }

    prove sheet.are_neighbors(kept[i - 1], kept[i])
    if sheet.gap_between(kept[i - 1], kept[i]) is :joined {
      inside[kept[i - 1] + 1..kept[i]].fill(true)
    }
  }

  inside
}

// The first and last cells of the unbroken run of the poem that has this cell, punctuation and all.
// A cell that isn't kept is a run by itself.
pub fn run_start(sheet: Sheet, cell: Int) -> Int {
  claim result == cell or (result < cell and sheet.is_kept(result) and sheet.is_kept(cell))
  claim every from in 0..result { not are_joined(sheet, from, result) }
  claim every to in result + 1..cell + 1 {
    every from in 0..to {
      not sheet.are_neighbors(from, to) or are_joined(sheet, from, to)
    }
  }

  if not sheet.is_kept(cell) { return cell }
  var start = cell
  while sheet.kept_before(start) is some(from) and sheet.gap_between(from, start) is :joined {
    start = from
  }

  start
}

pub fn run_end(sheet: Sheet, cell: Int) -> Int {
  claim result == cell or (cell < result and sheet.is_kept(result) and sheet.is_kept(cell))
  claim every to in result + 1..sheet.marks.size { not are_joined(sheet, result, to) }
  claim every from in cell..result {
    every to in from + 1..sheet.marks.size {
      not sheet.are_neighbors(from, to) or are_joined(sheet, from, to)
    }
  }

  if not sheet.is_kept(cell) { return cell }
  var end = cell
  while sheet.kept_after(end) is some(to) and sheet.gap_between(end, to) is :joined { end = to }
  end
}

pub fn starts_word(sheet: Sheet, cell: Int) -> Bool {
  require sheet.is_kept(cell)
  claim result == is_word_start(sheet, cell)

  from = sheet.kept_before(cell) else return true
  not runs_into(sheet, from, cell)
}

pub fn ends_word(sheet: Sheet, cell: Int) -> Bool {
  require sheet.is_kept(cell)
  claim result == is_word_end(sheet, cell)

  to = sheet.kept_after(cell) else return true
  not runs_into(sheet, cell, to)
}

fn runs_into(sheet: Sheet, from: Int, to: Int) -> Bool {
  sheet.gap_between(from, to) is :joined
    and passage.can_share_word(sheet.cells[from], sheet.cells[to])
}
