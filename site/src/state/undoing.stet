// Each draft's undo and redo, for as long as its page is open.
import extra/undo

import ../rules/sheet { Sheet }
import ../rules/work { Work }

const most_steps = 300

// The open draft's.
var history = new_history()

// The work on drafts that aren't open, by their ids.
var put_aside = Map<Int, Work>()

pub live can_undo = @history.can_undo()
pub live can_redo = @history.can_redo()

// Makes a change to the open draft's sheet, as one step.
pub fn change(edit sheet: Sheet, make_change: fn(edit Sheet)) {
  @history.change(edit sheet, make_change)
}

// These two return false if there's no such step.
pub fn take_back(edit sheet: Sheet) -> Bool { @history.undo(edit sheet) }

pub fn do_again(edit sheet: Sheet) -> Bool { @history.redo(edit sheet) }

pub fn leave_draft(id: Int, sheet: Sheet) { @put_aside[id] = Work { sheet, history: @history } }

// A draft gets its history back only if it's still as it was left. Otherwise another tab has
// changed it, and undoing would erase that work.
pub fn enter_draft(id: Int, sheet: Sheet) {
  @history = match @put_aside.swap_remove(id)?.carried_to(sheet) {
    some(work) if work.sheet == sheet => work.history
    else => new_history()
  }
}

pub fn forget_all() {
  @history.clear()
  @put_aside.clear()
}

fn new_history() -> undo.History<Sheet> { undo.History<Sheet>.new(max_steps: most_steps) }
