// Why the layers hold just the cells that a fair way can have reached.
part of route

spec fn is_in_order(steps: [Step], span: Span) -> Bool {
  (every step in steps { span.has(step.slot.cell) }) and every later in 0..steps.size {
    every earlier in 0..later { steps[earlier].slot.cell <= steps[later].slot.cell }
  }
}

spec fn reaches(steps: [Step], cell: Int) -> Bool {
  any step in steps { step.slot.cell == cell }
}

// Whether a step may follow the one that it names, by spelling this letter.
spec fn is_fair_step(step: Step, previous: [Step], letter: Letter, sheet: Sheet) -> Bool {
  may_land(sheet, letter, step.slot.cell)
    and (step.start == 0
      or (0 <= step.from < previous.size
        and may_jump(sheet, letter, previous[step.from].slot.cell, step.slot.cell)))
}

spec fn can_jump_to(cell: Int, previous: [Step], letter: Letter, sheet: Sheet) -> Bool {
  any step in previous { may_jump(sheet, letter, step.slot.cell, cell) }
}

// Whether the steps reach every cell where this letter may follow the first `start` letters.
spec fn misses_no_cell(
  steps: [Step],
  previous: [Step],
  letter: Letter,
  start: Int,
  remains: Remains,
) -> Bool {
  every cell in remains.span.start..remains.span.end {
    is_reachable = start == 0 or can_jump_to(cell, previous, letter, remains.sheet)
    if is_reachable and may_land(remains.sheet, letter, cell) { reaches(steps, cell) }
  }
}

// Whether a step that spells the letters up to `end` is a fair one.
spec fn is_sound_step(
  step: Step,
  layers: [List<Step>],
  letters: [Letter],
  end: Int,
  sheet: Sheet,
) -> Bool {
  0 <= step.start < end <= letters.size and step.start < layers.size and every letter: Letter {
    if is_ligature(letter, letters[step.start..end]) {
      is_fair_step(step, layers[step.start], letter, sheet)
    }
  }
}

spec fn are_sound(layers: [List<Step>], letters: [Letter], remains: Remains) -> Bool {
  every end, steps in layers {
    is_in_order(steps, remains.span)
      and every step in steps { is_sound_step(step, layers, letters, end, remains.sheet) }
  }
}

// Whether the steps miss no cell that can spell the letters from `start` up to `end`.
spec fn covers_from(
  steps: [Step],
  previous: [Step],
  letters: [Letter],
  start: Int,
  end: Int,
  remains: Remains,
) -> Bool {
  0 <= start < end <= letters.size and every letter: Letter {
    if is_ligature(letter, letters[start..end]) {
      misses_no_cell(steps, previous, letter, start, remains)
    }
  }
}

spec fn are_complete(layers: [List<Step>], letters: [Letter], remains: Remains) -> Bool {
  every end, steps in layers {
    every start in 0..end {
      covers_from(steps, layers[start], letters, start, end, remains)
    }
  }
}

// Of the first `passed` steps, `best` is one that may jump to the cell, if any of them may.
spec fn leads(
  best: Int?,
  steps: [Step],
  passed: Int,
  cell: Int,
  letter: Letter,
  sheet: Sheet,
) -> Bool {
  0 <= passed <= steps.size
    and (every i in 0..passed { steps[i].slot.cell < cell })
    and match best {
      some(i) => 0 <= i < passed and may_jump(sheet, letter, steps[i].slot.cell, cell)
      none => every i in 0..passed { not may_jump(sheet, letter, steps[i].slot.cell, cell) }
    }
}

// It's fair, except that it may stop in the middle of a word.
spec fn is_fair_so_far(way: Way, sheet: Sheet) -> Bool {
  (letters, cells) = (way.letters, way.cells)
  cells.size == letters.size
    and letters.size > 0
    and letters[0].starts_word
    and (every i in 0..cells.size { may_land(sheet, letters[i], cells[i]) })
    and every i in 1..cells.size {
      letters[i].starts_word == letters[i - 1].ends_word
        and may_jump(sheet, letters[i], cells[i - 1], cells[i])
    }
}

// No cell has a key that's long enough to spell the letters from `start` up to `end`.
proof fn too_many_for_one_cell(
  steps: [Step],
  previous: [Step],
  letters: [Letter],
  start: Int,
  end: Int,
  remains: Remains,
) {
  require wish.is_phrase(letters),
    0 <= start < end <= letters.size,
    end - start > remains.longest_key
  claim covers_from(steps, previous, letters, start, end, remains)

  wish.keys_add_up(letters[start..end])
}

// The first `count` cells of a fair way end on a step, in the layer for the letters that they
// spell.
proof fn way_is_reached(
  way: Way,
  count: Int,
  layers: [List<Step>],
  letters: [Letter],
  end: Int,
  remains: Remains,
) {
  require is_fair(way, remains.sheet), every cell in way.cells { remains.span.has(cell) }
  require are_complete(layers, letters, remains), layers.size == letters.size + 1
  require 1 <= count <= way.cells.size, wish.spells(way.letters[..count], letters, end)
  claim 0 < end < layers.size and reaches(layers[end], way.cells[count - 1])
  decreases count

  (letter, cell) = (way.letters[count - 1], way.cells[count - 1])
  prove every start in 0..end {
    if is_ligature(letter, letters[start..end])
        and wish.spells(way.letters[..count - 1], letters, start) {
      reaches(layers[end], cell)
    }
  } by {
    if count > 1 {
      way_is_reached(way, count - 1, layers, letters, start, remains)
    }
  }
}
