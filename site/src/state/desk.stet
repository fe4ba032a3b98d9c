// The page that's being worked on. It's saved after every change.
import ../rules/breaks
import ../rules/draft { Draft }
import ../rules/layout { Layout, Width }
import ../rules/line { Line }
import ../rules/passage
import ../rules/rejoining
import ../rules/saved_page { SavedPage }
import ../rules/sheet { Gap, Mark, Sheet }
import ../rules/way { Way }
import ../samples/samples
import ./saving
import ./undoing

// The open page as it was last saved.
pub var page = latest_page()

// Its open draft.
pub var sheet = sheet_of(@page)
pub live id = @page.id
pub live source = @page.source
pub live width = @page.width
pub live drafts = @page.drafts

// This goes up whenever the marks or the layout change, so that work begun earlier can tell.
pub var revision = 0

// The cell where the poet is working. It follows what she keeps, so that the list of words moves on
// as a line is built from left to right.
pub var place = Int.max_value()

// The cell that the brush was last on, which is where the keyboard takes it up.
pub var brush_cell = 0

// The draft that the open one is being compared with.
pub var compared_id: Int? = none

// This doesn't change with the marks, so brushing doesn't look for broken words again.
live prose = @page.text
pub live broken_words = breaks.broken_words(@prose)

live cells = @sheet.cells
pub live layout = Layout(@cells, @width)

// After every event, what would be saved is just what's on the desk.
tested claim @page.sheet() == @sheet

pub fn set_width(columns: Int) { amend(it => it.set_width(columns)) }

// Returns false if that would change a poem that isn't named, as another tab may have just saved.
pub fn rejoin(ticked: Set<Int>, named: Set<Int>) -> Bool {
  amend(it => rejoining.rejoin(edit it, ticked, named)) catch _ { return false }
  true
}

// Makes a change to the page that isn't a step to undo.
pub fn amend<E>(make_change: pure fn(edit SavedPage) fails E) fails E {
  seen = copy @page
  saving.put((it, spare) => it.amend(seen, spare, make_change).page, saved => take_up(saved))
}

pub fn compare_with(other: Int?) { @compared_id = other }

pub fn paint(cells: [Int], mark: Mark) {
  change(it => it.paint(cells, mark))
  if mark is :kept { move_to(cells.max() else return) }
}

pub fn keep(found: Way) {
  change(it => _ = way.keep(edit it, found))
  move_to(found.cells.max() else return)
}

pub fn take_line(taken: Line, from: Sheet) {
  change(it => _ = line.keep(edit it, taken, from))
  move_to(taken.last)
}

pub fn move_to(cell: Int) { @place = cell }

pub fn move_brush(cell: Int) { @brush_cell = cell }

pub fn set_gap(from: Int, to: Int, gap: Gap) { change(it => it.set_gap(from, to, gap)) }

pub fn black_out() { change(it => it.black_out()) }

pub fn clear_marks() {
  paint(passage.Span { start: 0, end: @cells.size }.cells(), :undecided)
}

pub fn take_back() {
  if undoing.take_back(edit @sheet) { save_marks() }
}

pub fn do_again() {
  if undoing.do_again(edit @sheet) { save_marks() }
}

fn change(make_change: fn(edit Sheet)) {
  before = @sheet
  undoing.change(edit @sheet, make_change)
  if @sheet != before { save_marks() }
}

fn save_marks() {
  (seen, marked) = (copy @page, @page.drafts.opened().with_marks_of(@sheet))
  saving.put(
    (it, spare) => it.put_marks(seen, marked, spare),
    saved => {
      // If it clashed with another tab's version, that one may have just been put on the desk.
      if saved.id != seen.id { load(saved) } else { @page = saved }
      @revision += 1
    },
  )
}

// The functions from here on only show what has been saved, and save nothing themselves.

pub fn open(other: SavedPage) {
  load(other)
  @place = Int.max_value()
}

// The open page has been saved as a copy, which she goes on with.
pub fn follow_copy(spare_id: Str) { @page.id = spare_id }

// Shows a newer version of the open page, and keeps her undo and her place wherever it can.
pub fn take_up(take saved: SavedPage) {
  if saved.id != @page.id { return load(saved) }
  (was, now) = (@page.drafts.opened(), saved.drafts.opened())
  if saved.text != @page.text {
    shift = rejoining.shift_between(@page, saved) else return load(saved)
    @place = shift.place_from(@place)
    @brush_cell = shift.place_from(@brush_cell)
    lay_down(now, shift.after)
  } else if now.id != was.id or not now.is_marked_like(was) {
    lay_down(now, copy @sheet)
  }

  if now.id != was.id or not saved.drafts.all.any(draft => some(draft.id) == @compared_id) {
    @compared_id = none
  }

  if saved.width != @page.width { @revision += 1 }
  @page = saved
}

// Puts a draft of the open page on the desk, with the cells of `like`.
fn lay_down(draft: Draft, like: Sheet) {
  undoing.leave_draft(@page.drafts.open_id, @sheet)
  @sheet = draft.sheet_like(like)
  undoing.enter_draft(draft.id, @sheet)
  @revision += 1
}

// Shows a page with nothing to undo.
pub fn load(take other: SavedPage) {
  @sheet = sheet_of(other)
  @page = other
  undoing.forget_all()
  @compared_id = none
  @revision += 1
}

pub fn latest_page() -> SavedPage {
  saving.shelf.pages.first_where(saved => saved.sheet() is not none)
    else samples.begun(fitting_width())
}

fn sheet_of(saved: SavedPage) -> Sheet {
  saved.sheet() else panic("only a readable page is opened")
}

// A phone gets fewer columns, so that its letters are large enough to touch.
fn fitting_width() -> Width {
  if Window.size().0 < 640 { 32 } else { 56 }
}
