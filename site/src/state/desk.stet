// The page that's being worked on. It's saved after every change.
import page as web_page
import widgets/toasts

import ../rules/breaks
import ../rules/draft { Draft }
import ../rules/layout { Layout, Width }
import ../rules/line { Line }
import ../rules/passage
import ../rules/sheet { Gap, Mark, Sheet }
import ../rules/shelf { SavedPage, Shelf, Spare }
import ../rules/way { Way }
import ../samples/samples
import ./saving
import ./undoing

// The open page as it was last saved.
pub var page = latest_page()

// Its open draft.
pub var sheet = sheet_of(@page)
pub live saved_pages = saving.shelf.pages
pub live id = @page.id
pub live source = @page.source
pub live width = @page.width
pub live drafts = @page.drafts

// This goes up whenever the marks or the layout change, so that work begun earlier can tell.
pub var revision = 0

// The cell where the poet is working. It follows what she keeps, so that the list of words moves on
// as a line is built from left to right.
pub var place = Int.max_value()

// The cell that the brush was last on, which is where the keyboard takes it up.
pub var brush_cell = 0

// The draft that the open one is being compared with.
pub var compared_id: Int? = none

// This doesn't change with the marks, so brushing doesn't look for broken words again.
live prose = @page.text
pub live broken_words = breaks.broken_words(@prose)

live cells = @sheet.cells
pub live layout = Layout(@cells, @width)

// After every event, what would be saved is just what's on the desk.
tested claim @page.sheet() == @sheet

pub fn open(other: SavedPage) {
  load(shelve((it, spare) => it.amend(other, spare, _ => {})))
  @place = Int.max_value()
  save_backlog()
}

pub fn remove(gone: Text) {
  saving.change(it => it.remove(gone))

  // This comes first, or the page that's opened could be one that another tab has deleted.
  save_backlog()
  if gone == @page.id { load(latest_page()) }
}

pub fn restore(other: SavedPage) {
  saved = shelve((it, spare) => it.put(other, none, spare))

  // The first page's stand-in has the same id, and gives way if it hasn't been touched.
  if saved.id == @page.id and saved != @page and saved.sheet() is not none { load(saved) }
  save_backlog()
}

// Returns the draft as it was last saved, by any tab.
pub fn delete_draft(gone: Int) -> Draft {
  (seen, spare) = (copy @page, new_spare())
  (deleted, saved) = saving.change(it => it.delete_draft(seen, gone, spare))
  take_up(saved)
  save_backlog()
  deleted
}

// Returns false if it had to become a page of its own.
pub fn restore_draft(deleted: Draft, from: SavedPage) -> Bool {
  spare = new_spare()
  saved = saving.change(it => {
    (draft, its_page) = it.follow(deleted, from)
    it.bring_back(draft, its_page, spare)
  })

  if saved.id == @page.id { take_up(saving.shelf.newest(@page)) }
  save_backlog()
  saved.id == from.id
}

pub fn set_width(columns: Int) { amend(it => it.set_width(columns)) }

// Returns false if that would change a poem that isn't named, as another tab may have just saved.
pub fn rejoin(ticked: Set<Int>, named: Set<Int>) -> Bool {
  amend(it => it.rejoin(ticked, named)) catch _ { return false }
  true
}

// Makes a change to the page that isn't a step to undo.
pub fn amend<E>(make_change: pure fn(edit SavedPage) fails E) fails E {
  seen = copy @page
  take_up(shelve((it, spare) => it.amend(seen, spare, make_change)))
  save_backlog()
}

pub fn compare_with(other: Int?) { @compared_id = other }

pub fn paint(cells: [Int], mark: Mark) {
  change(it => it.paint(cells, mark))
  if mark is :kept { move_to(cells.max() else return) }
}

pub fn keep(found: Way) {
  change(it => _ = way.keep(edit it, found))
  move_to(found.cells.max() else return)
}

pub fn take_line(taken: Line, from: Sheet) {
  change(it => _ = line.keep(edit it, taken, from))
  move_to(taken.last)
}

pub fn move_to(cell: Int) { @place = cell }

pub fn move_brush(cell: Int) { @brush_cell = cell }

pub fn set_gap(from: Int, to: Int, gap: Gap) { change(it => it.set_gap(from, to, gap)) }

pub fn black_out() { change(it => it.black_out()) }

pub fn clear_marks() {
  paint(passage.Span { start: 0, end: @cells.size }.cells(), :undecided)
}

pub fn take_back() {
  if undoing.take_back(edit @sheet) { note_change() }
}

pub fn do_again() {
  if undoing.do_again(edit @sheet) { note_change() }
}

fn change(make_change: fn(edit Sheet)) {
  before = @sheet
  undoing.change(edit @sheet, make_change)
  if @sheet != before { note_change() }
}

fn note_change() {
  (seen, marked) = (copy @page, @page.drafts.opened().with_marks_of(@sheet))
  saved = shelve((it, spare) => it.put_marks(seen, marked, spare))

  // If it clashed with another tab's version, catch_up may have just put that one on the desk.
  if saved.id != seen.id { load(saved) } else { @page = saved }
  @revision += 1
  save_backlog()
}

fn shelve<E>(put: pure fn(edit Shelf, Spare) -> SavedPage fails E) -> SavedPage fails E {
  spare = new_spare()
  saved = saving.change(it => put(edit it, spare))
  tell_of_clash([saved], spare)
  saved
}

// Every change calls this once the desk has taken it up, since it may bring in other tabs' work.
fn save_backlog() {
  if saving.backlog is none { return }
  spare = new_spare()
  saving.save_backlog(spare)
  tell_of_clash(@saved_pages, spare)
  if saving.shelf.find(spare.id_for(@page)) is some(mine) { @page.id = copy mine.id }
  catch_up()
}

fn new_spare() -> Spare { Spare { prefix: web_page.uuid() } }

fn tell_of_clash(saved: [SavedPage], spare: Spare) {
  if saved.any(it => spare.is_id_of(it)) {
    toasts.show("That page had been changed meanwhile, so both versions are in My pages.")
  }
}

// Takes up a version of this page that was saved elsewhere.
pub fn catch_up() {
  var theirs = copy (saving.shelf.find(@page.id) else return)
  if theirs.text != @page.text and @page.shift_to(theirs) is none {
    if theirs.sheet() is not none { load(theirs) }
    return
  }

  draft = copy @page.drafts.opened()
  theirs.drafts.open(draft.id)
  if theirs.drafts.open_id != draft.id { toasts.show("“{draft.name}” was deleted in another tab.") }
  take_up(theirs)
}

fn take_up(take saved: SavedPage) {
  if saved.id != @page.id { return load(saved) }
  (was, now) = (@page.drafts.opened(), saved.drafts.opened())
  if saved.text != @page.text {
    shift = @page.shift_to(saved) else return load(saved)
    @place = shift.place_from(@place)
    @brush_cell = shift.place_from(@brush_cell)
    lay_down(now, shift.after)
  } else if now.id != was.id or not now.has_marks_of(was) {
    lay_down(now, copy @sheet)
  }

  if now.id != was.id or not saved.drafts.all.any(draft => some(draft.id) == @compared_id) {
    @compared_id = none
  }

  if saved.width != @page.width { @revision += 1 }
  @page = saved
}

// Puts a draft of the open page on the desk, with the cells of `like`.
fn lay_down(draft: Draft, like: Sheet) {
  undoing.leave_draft(@page.drafts.open_id, @sheet)
  @sheet = draft.sheet_like(like)
  undoing.enter_draft(draft.id, @sheet)
  @revision += 1
}

fn load(take other: SavedPage) {
  @sheet = sheet_of(other)
  @page = other
  undoing.forget_all()
  @compared_id = none
  @revision += 1
}

fn latest_page() -> SavedPage {
  saving.shelf.pages.first_where(saved => saved.sheet() is not none)
    else samples.begun(fitting_width())
}

fn sheet_of(saved: SavedPage) -> Sheet {
  saved.sheet() else panic("only a readable page is opened")
}

// A phone gets fewer columns, so that its letters are large enough to touch.
fn fitting_width() -> Width {
  if Window.size().0 < 640 { 32 } else { 56 }
}
