// Why keeping a fair way leaves the poem's words whole, and reads as it was typed.
part of way

// `after` is `before` with the way kept.
spec fn is_outcome(way: Way, before: Sheet, after: Sheet) -> Bool {
  identical(after.cells, before.cells)
    and (every cell in 0..after.marks.size {
      after.is_kept(cell) == (before.is_kept(cell) or way.cells.has(cell))
    })
    and (every cell in 0..after.marks.size {
      if before.is_kept(cell) or cell == way.cells[0] {
        after.seams.get(cell) == before.seams.get(cell)
      }
    })
    and every i in 1..way.cells.size {
      before.is_kept(way.cells[i]) or after.seams.get(way.cells[i]) == typed_seam(way, before, i)
    }
}

spec fn typed_seam(way: Way, sheet: Sheet, i: Int) -> Seam? {
  from = way.cells[i - 1]
  gap = try typed_gap(way.letters[i], sheet, from, way.cells[i])
  Seam { from, gap }
}

spec fn is_ascending(cells: [Int]) -> Bool {
  every later in 0..cells.size {
    every earlier in 0..later { cells[earlier] < cells[later] }
  }
}

proof fn goes_forward(way: Way, sheet: Sheet) {
  require is_fair(way, sheet)
  claim is_ascending(way.cells)
}

proof fn new_cells_are_open(way: Way, before: Sheet, after: Sheet, cell: Int) {
  require is_fair(way, before), is_outcome(way, before, after)
  require after.is_kept(cell), not before.is_kept(cell)
  claim is_open(before, cell)
}

// Two cells that were kept before have the gap that they had.
proof fn old_pair(way: Way, before: Sheet, after: Sheet, from: Int, to: Int) {
  require is_fair(way, before), is_outcome(way, before, after)
  require before.is_kept(from), before.is_kept(to)
  claim are_joined(after, from, to) == are_joined(before, from, to)

  if are_joined(before, from, to) {
    prove every cell in from + 1..to { not after.is_kept(cell) }
  }
}

// A new letter doesn't run into a kept one.
proof fn new_then_old(way: Way, before: Sheet, after: Sheet, from: Int, to: Int) {
  require is_fair(way, before), is_outcome(way, before, after)
  require after.are_neighbors(from, to), not before.is_kept(from), before.is_kept(to)
  claim not are_one_word(after, from, to)
  claim if before.seams.get(to) is some(seam) and seam.gap is not :joined {
    after.gap_between(from, to) == seam.gap
  }

  new_cells_are_open(way, before, after, from)
  prove after.seams.get(to) == before.seams.get(to)
}

// A new letter is joined to the one before it just as it was typed.
proof fn into_new(way: Way, before: Sheet, after: Sheet, i: Int, from: Int) {
  require is_fair(way, before), is_outcome(way, before, after)
  require 0 <= i < way.cells.size, not before.is_kept(way.cells[i]), way.letters[i].starts_word
  claim not are_one_word(after, from, way.cells[i])

  to = way.cells[i]
  goes_forward(way, before)
  if after.are_neighbors(from, to) {
    prove before.is_kept(from) or (i > 0 and from == way.cells[i - 1])
  }
}

proof fn inside_word(way: Way, before: Sheet, after: Sheet, i: Int) {
  require is_fair(way, before), is_outcome(way, before, after)
  require 0 <= i < way.cells.size, not way.letters[i].starts_word
  claim i > 0 and are_joined(after, way.cells[i - 1], way.cells[i])

  (from, to) = (way.cells[i - 1], way.cells[i])
  if before.is_kept(to) {
    old_pair(way, before, after, from, to)
  } else {
    goes_forward(way, before)
  }
}

// Two letters are in one word afterward only if they were before, or they're in one of the way's.
proof fn one_word_has_a_cause(way: Way, before: Sheet, after: Sheet, from: Int, to: Int) {
  require is_fair(way, before), is_outcome(way, before, after), are_one_word(after, from, to)
  claim if before.is_kept(from) or before.is_kept(to) { are_one_word(before, from, to) }
  claim every i, cell in way.cells {
    (cell != from or not way.letters[i].ends_word)
      and (cell != to or not way.letters[i].starts_word)
  }

  goes_forward(way, before)
  if before.is_kept(to) {
    if before.is_kept(from) {
      // Both were kept before, so the gap between them hasn't changed.
      old_pair(way, before, after, from, to)
    } else {
      // This case can't happen, since a new letter never runs into a kept one.
      new_then_old(way, before, after, from, to)
    }
  } else if way.cells.find(to) is some(i) {
    if way.letters[i].starts_word { into_new(way, before, after, i, from) }
    inside_word(way, before, after, i)
  }
}

proof fn words_stay_whole(way: Way, before: Sheet, after: Sheet) {
  require is_fair(way, before), is_outcome(way, before, after)
  claim keeps_words_whole(before, after)

  size = before.marks.size
  prove every from in 0..size {
    every to in 0..size {
      if are_joined(before, from, to) { are_joined(after, from, to) }
    }
  } by {
    old_pair(way, before, after, from, to)
  }

  prove every from in 0..size {
    every to in 0..size {
      if are_one_word(after, from, to) and (before.is_kept(from) or before.is_kept(to)) {
        are_one_word(before, from, to)
      }
    }
  } by {
    one_word_has_a_cause(way, before, after, from, to)
  }
}

proof fn chosen_gaps_stay(way: Way, before: Sheet, after: Sheet) {
  require is_fair(way, before), is_outcome(way, before, after)
  claim keeps_chosen_gaps(before, after)

  words_stay_whole(way, before, after)
  prove every to, seam in before.seams {
    every now in 0..to {
      if after.are_neighbors(now, to) and not before.is_kept(now) and seam.gap is not :joined {
        after.gap_between(now, to) == seam.gap
      }
    }
  } by {
    new_then_old(way, before, after, now, to)
  }
}

proof fn phrase_reads_as_typed(way: Way, before: Sheet, after: Sheet) {
  require is_fair(way, before), is_outcome(way, before, after)
  claim reads_as_typed(way, after)

  prove every i, letter in way.letters {
    if not letter.starts_word { i > 0 and are_joined(after, way.cells[i - 1], way.cells[i]) }
  } by {
    inside_word(way, before, after, i)
  }

  prove every i, cell in way.cells {
    every from in 0..cell {
      if are_one_word(after, from, cell) { not way.letters[i].starts_word }
    }
  } by {
    one_word_has_a_cause(way, before, after, from, cell)
  }

  prove every i, cell in way.cells {
    every to in cell + 1..after.marks.size {
      if are_one_word(after, cell, to) { not way.letters[i].ends_word }
    }
  } by {
    one_word_has_a_cause(way, before, after, cell, to)
  }
}
