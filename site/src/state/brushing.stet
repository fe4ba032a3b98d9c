// The brush in the poet's hand. A stroke is only a preview until it ends, so one that's interrupted
// leaves nothing behind, and one that's finished is a single step to undo.
import browser

import ../rules/brush { Brush, Direction, Reach }
import ../rules/layout { Spot }
import ../rules/sheet { Mark, Sheet }
import ../rules/touch { Intent, Offset }
import ./desk

// A page that's gliding moves far more often than this, even as it comes to rest.
const settling_ms = 300.0

// A point on the screen, which unlike one on the page stays put while the page scrolls.
pub data Point { x: F64, y: F64 }

// A finger's or a pen's, either of which can scroll the page. A busy page hears of it well after
// `landed_at`, which is in milliseconds on the clock that stamps events.
pub data Touch { landing: Point, landed_at: F64, path: List<Offset> = [] }

// Until it has spread beyond the cells that it landed on, it toggles their mark.
data Stroke {
  pointer: Int,
  touch: Touch?,
  revision: Int,
  brush: Brush,
  tip: Spot,
  cells: List<Int>,
  has_spread: Bool = false,
}

pub var brush = Brush { mark: :kept, reach: :word }

var latest_stroke: Stroke? = none
var hover: Spot? = none
var is_using_keys = false
var moved_at: F64? = none

// A stroke lapses if the page changes under it, as when Undo is pressed in the middle of one.
live stroke = if @latest_stroke?.revision == some(desk.revision) { @latest_stroke } else { none }

// The sheet as it would be if the stroke ended now.
pub live wet_sheet = with_stroke(desk.sheet, @stroke)

// The cells that a press would paint.
pub live aim = match @cursor else @hovered_cell {
  some(cell) if @stroke is none => @brush.covers(desk.sheet, desk.layout, cell)
  else => List<Int>()
}

live hovered_cell = if @hover is some(spot) { @brush.cell_under(desk.layout, spot) } else { none }

// The cell that the keyboard is on, while it's in use.
pub live cursor = if @is_using_keys {
  some(min(desk.brush_cell, desk.sheet.cells.size - 1))
} else {
  none
}

pub fn choose_mark(mark: Mark) { @brush.mark = mark }

pub fn choose_reach(reach: Reach) { @brush.reach = reach }

// `touched` is none for a mouse.
pub fn press(pointer: Int, spot: Spot, touched: Touch?) {
  // A second finger means a pinch, and not painting.
  if @stroke is some(stroke) and stroke.pointer != pointer { return cancel() }

  // She's only stopping the page, or flinging it on.
  if (touched, @moved_at) is (some(it), some(then)) and it.landed_at - then < settling_ms { return }

  use_keys(false)
  desk.move_brush(desk.layout.first_from(spot))
  cells = @brush.sweeps(desk.sheet, desk.layout, spot, spot)
  @latest_stroke = Stroke {
    pointer,
    touch: touched,
    revision: desk.revision,
    brush: @brush,
    tip: spot,
    cells,
  }
}

// `passed` has the points that a touch went through on its way to `spot`.
pub fn drag(pointer: Int, spot: Spot, passed: [Point]) {
  var moved = copy (@stroke else return)
  if moved.pointer != pointer { return }
  if edit moved.touch is some(it) {
    it.path.extend(passed.map(point => Offset {
      x: point.x - it.landing.x,
      y: point.y - it.landing.y,
    }))
  }

  match moved.intent() {
    :tap => {}
    :drag => moved.sweep_to(spot)
    :scroll => moved.cells.clear()
  }

  @latest_stroke = moved
}

pub fn release(pointer: Int, can_scroll: Bool) {
  ended = @stroke else return
  if ended.pointer != pointer { return }
  if ended.intent() is :scroll {
    // A busy page may hear the touch that stops this flick before it hears the flick scroll.
    if can_scroll { count_as_moving() }
    return cancel()
  }

  mark = if ended.has_spread {
    ended.brush.mark
  } else {
    ended.brush.toggled_mark(desk.sheet, ended.cells)
  }

  desk.paint(ended.cells, mark)
  cancel()
}

pub fn cancel() { @latest_stroke = none }

pub fn hear_scroll() {
  count_as_moving()

  // A busy browser may tell of a touch before the move that it interrupted.
  if @stroke?.touch is not none { cancel() }
}

// A touch that lands soon after this only stops the page.
fn count_as_moving() { @moved_at = window.performance.now() }

pub fn hover_over(spot: Spot?) { @hover = spot }

pub fn use_keys(is_using: Bool) { @is_using_keys = is_using }

// With `is_painting`, the brush is dragged from the cell that it leaves to the one that it reaches.
pub fn move_cursor(direction: Direction, is_painting: Bool) {
  from = @cursor else return use_keys(true)
  desk.move_brush(@brush.step(desk.sheet, desk.layout, from, direction))
  if is_painting {
    desk.paint(covered_at(from) + covered_at(desk.brush_cell), @brush.mark)
  }
}

pub fn tap_cursor() {
  cells = covered_at(@cursor else return use_keys(true))
  desk.paint(cells, @brush.toggled_mark(desk.sheet, cells))
}

fn covered_at(cell: Int) -> List<Int> { @brush.covers(desk.sheet, desk.layout, cell) }

// A mouse paints in any direction, however little it moves.
fn Stroke.intent(self) -> Intent {
  if @touch is some(it) { touch.intent_of(it.path) } else { :drag }
}

fn Stroke.sweep_to(edit self, spot: Spot) {
  covered = Set.of(@cells)
  added = @brush.sweeps(desk.sheet, desk.layout, @tip, spot).filter(cell => not covered.has(cell))
  @cells.extend(added)
  @tip = spot
  if not added.is_empty() { @has_spread = true }
}

fn with_stroke(take dry: Sheet, wet: Stroke?) -> Sheet {
  if wet is some(Stroke { cells, brush: used, .. }) { dry.paint(cells, used.mark) }
  dry
}
