import ./helpers { marked }
import ./sheet { Mark }

type Cell = Int where 0 <= it < 4

// The marks at each step, from here back to the oldest or on to the newest.
fn steps_of(take work: Work, is_back: Bool) -> List<List<Mark>> {
  var steps: List<List<Mark>> = [work.sheet.marks]
  while if is_back {
    work.history.undo(edit work.sheet)
  } else {
    work.history.redo(edit work.sheet)
  } {
    steps.push(work.sheet.marks)
  }

  steps
}

test "undo and redo go through the same steps after rejoining, less those of the hyphen alone" (
  dabs: List<(Cell, Mark)>,
  undone: Cell,
) {
  var work = Work { sheet: marked("a-\nbc"), history: undo.History<Sheet>.new(max_steps: 5) }
  for (cell, mark) in dabs {
    work.history.change(edit work.sheet, it => it.paint([cell], mark))
  }

  for _ in 0..undone { work.history.undo(edit work.sheet) }
  carried = work.carried_to(marked("abc")) else panic("it's rejoined")
  expect carried.history.max_steps == 5
  for is_back in [true, false] {
    var wanted = List<List<Mark>>()
    for marks in steps_of(work, is_back) {
      left: List<Mark> = [marks[0], marks[2], marks[3]]
      if wanted.last() != some(left) { wanted.push(left) }
    }

    expect steps_of(carried, is_back) == wanted
  }
}
