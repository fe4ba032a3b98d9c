// A draft's undo and redo, and the sheet that they lead away from.
import extra/undo

import ./sheet { Sheet }
import ./shift { Shift }

pub data Work { sheet: Sheet, history: undo.History<Sheet> }

// The same work on the passage of `like`, whose words may have been rejoined since. A step that
// only touched a hyphen that's gone is left out.
pub fn Work.carried_to(take self, like: Sheet) -> Work? {
  if @sheet.cells == like.cells { return self }
  shift = try Shift.between(@sheet, like)

  // A history can't be edited, so this goes back to its start and plays it into a new one.
  var steps_behind = 0, steps_ahead = 0
  while @history.undo(edit @sheet) { steps_behind += 1 }
  var sheet = shift.carry(@sheet), history = undo.History<Sheet>.new(max_steps: @history.max_steps)
  while @history.redo(edit @sheet) {
    steps_behind -= 1
    next = shift.carry(@sheet)
    if next == sheet { continue }
    history.record(replace(edit sheet, next))
    if steps_behind < 0 { steps_ahead += 1 }
  }

  for _ in 0..steps_ahead { history.undo(edit sheet) }
  Work { sheet, history }
}
