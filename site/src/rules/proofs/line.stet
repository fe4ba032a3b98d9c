// Why taking a fair line leaves the poem's words whole, and its chosen gaps as they were.
part of line

// `after` is `before` with a fair line taken.
spec fn is_outcome(line: Line, source: Sheet, before: Sheet, after: Sheet) -> Bool {
  identical(after.cells, before.cells)
    and source.cells == before.cells
    and is_fair(line, source, before)
    and (every cell in 0..after.marks.size {
      after.is_kept(cell) == (before.is_kept(cell) or (line.spans(cell) and source.is_kept(cell)))
    })
    and has_taken_gaps(line, source, before, after)
}

// Nothing is put inside a join, and it's one of the gaps that stand.
proof fn join_stays(line: Line, source: Sheet, before: Sheet, after: Sheet, from: Int, to: Int) {
  require is_outcome(line, source, before, after), are_joined(before, from, to)
  claim are_joined(after, from, to)
}

// A kept letter is in one word with its neighbor afterward only if it was before.
proof fn one_word_is_old(
  line: Line,
  source: Sheet,
  before: Sheet,
  after: Sheet,
  from: Int,
  to: Int,
) {
  require is_outcome(line, source, before, after), are_one_word(after, from, to)
  require before.is_kept(from) or before.is_kept(to)
  claim are_one_word(before, from, to)

  prove taken_gap(line, source, before, from, to) is :joined

  if before.is_kept(to) and before.kept_before(to) is some(was) and are_joined(before, was, to) {
    join_stays(line, source, before, after, was, to)
  } else if line.spans(from) and line.spans(to) {
    prove is_fair_at(from, source, before) and is_fair_at(to, source, before)
    prove are_one_word(source, from, to)
    if not before.is_kept(to)
        and before.kept_after(from) is some(next)
        and are_joined(before, from, next) {
      join_stays(line, source, before, after, from, next)
    }
  }
}

proof fn words_stay_whole(line: Line, source: Sheet, before: Sheet, after: Sheet) {
  require is_outcome(line, source, before, after)
  claim keeps_words_whole(before, after)

  size = before.marks.size
  prove every from in 0..size {
    every to in 0..size {
      if are_joined(before, from, to) { are_joined(after, from, to) }
    }
  } by {
    join_stays(line, source, before, after, from, to)
  }

  prove every from in 0..size {
    every to in 0..size {
      if are_one_word(after, from, to) and (before.is_kept(from) or before.is_kept(to)) {
        are_one_word(before, from, to)
      }
    }
  } by {
    one_word_is_old(line, source, before, after, from, to)
  }
}

// A gap that she chose and can see is either apart from the line, or one of those that stand.
proof fn chosen_gaps_stay(line: Line, source: Sheet, before: Sheet, after: Sheet) {
  require is_outcome(line, source, before, after), kept_words.run_end(before, line.last) returns _
  claim keeps_chosen_gaps(before, after)

  prove every to, seam in before.seams {
    every was in 0..to {
      every now in 0..to {
        is_shown = before.are_neighbors(was, to) and before.gap_between(was, to) == seam.gap
        if is_shown and after.are_neighbors(now, to) { after.gap_between(now, to) == seam.gap }
      }
    }
  }
}
