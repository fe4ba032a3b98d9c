// The page that's being worked on. Every change to its marks goes through `change`.
import extra/undo

import ../rules/layout { Layout, Width, max_width, min_width }
import ../rules/passage
import ../rules/sheet { Gap, Mark, Sheet }
import ../rules/way { Way }
import ../samples/samples

const undo_steps = 300

pub var sheet = samples.begun()
pub var source = samples.Sample.moby_dick.source()
pub var width: Width = 56

// This goes up whenever the marks or the layout change, so that work begun earlier can tell.
pub var revision = 0

// The cell where the poet is working. It follows what she keeps, so that the list of words moves on
// as a line is built from left to right.
pub var place = Int.max_value()

var history = undo.History<Sheet>.new(max_steps: undo_steps)

live cells = @sheet.cells
pub live layout = Layout(@cells, @width)
pub live can_undo = @history.can_undo()
pub live can_redo = @history.can_redo()

pub fn set_width(columns: Int) {
  @width = columns.clamp(min_width, max_width)
  note_change()
}

pub fn paint(cells: [Int], mark: Mark) {
  change(draft => draft.paint(cells, mark))
  if mark is :kept { move_to(cells.max() else return) }
}

pub fn keep(found: Way) {
  change(draft => _ = way.keep(edit draft, found))
  move_to(found.cells.max() else return)
}

pub fn move_to(cell: Int) { @place = cell }

pub fn set_gap(from: Int, to: Int, gap: Gap) { change(draft => draft.set_gap(from, to, gap)) }

pub fn black_out() { change(draft => draft.black_out()) }

pub fn clear_marks() {
  paint(passage.Span { start: 0, end: @cells.size }.cells(), :undecided)
}

pub fn take_back() {
  if @history.undo(edit @sheet) { note_change() }
}

pub fn do_again() {
  if @history.redo(edit @sheet) { note_change() }
}

fn change(make_change: fn(edit Sheet)) {
  @history.change(edit @sheet, make_change)
  note_change()
}

fn note_change() { @revision += 1 }
