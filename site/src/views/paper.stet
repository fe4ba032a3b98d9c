// The page of letters, and the marks on it.
import browser

import ../rules/drawing { Run }
import ../rules/layout { Layout, Spot }
import ../rules/sheet { Sheet }
import ../state/browsing
import ../state/brushing { Point, Touch }
import ../state/comparing
import ../state/desk
import ../state/wishing

pub view Paper() {
  live width = drawing.page_width(desk.layout)
  live kept = drawing.word_runs(desk.layout, brushing.wet_sheet.cells_marked(:kept))
  live erased = drawing.line_runs(desk.layout, brushing.wet_sheet.cells_marked(:erased))
  live outlined = Set.of(comparing.kept)
  live lit = comparing.lit else (browsing.lit else wishing.lit)?.cells else []
  live lit_runs = drawing.word_runs(desk.layout, @lit)

  task bring_into_view {
    restart on @lit

    await next_draw()
    if not @lit.is_empty() { Window.scroll_into_view("lit") }
  }

  // Once she has pinched to zoom in, a fling may move the whole window and not the blotter.
  task hear_window_pan {
    if not Window.matches_media("(any-pointer: coarse)") { return }
    viewport = window.visual_viewport else return
    loop {
      _ = await viewport.next_scroll()
      brushing.hear_scroll()
    }
  }

  <figure class="paper" style.max-width="{@width}px">
    <svg
      id="page"
      viewBox="0 0 {@width} {drawing.page_height(desk.layout)}"
      role="application"
      aria-label="The page. Arrow keys move the brush, and Space paints."
      tabindex="0"
      on.keydown={steer(event)}
      on.blur={brushing.use_keys(false)}
      class="brush-{brushing.brush.mark.name}"
      on.pointerdown={press(event)}
      on.pointermove={follow(event)}
      on.pointerup={brushing.release(event.id, can_scroll())}
      on.pointercancel={brushing.cancel()}
      on.contextmenu={brushing.cancel()}
      on.pointerleave={brushing.hover_over(none)}
    >
      <path class="ink" d={drawing.ink(@erased)}/>
      <g class="slips"><Boxes runs={@kept}/></g>
      if browsing.stretch is some(stretch) {
        <path class="stretch" d={drawing.bracket(desk.layout, stretch.span)}/>
      }
      <OtherWays/>
      <g id="lit"><Boxes runs={@lit_runs}/></g>
      <Outlines/>
      <path class="thread lit" d={drawing.thread(@lit_runs)}/>
      <path class="thread" d={drawing.thread(@kept)}/>
      <Letters
        sheet={brushing.wet_sheet}
        layout={desk.layout}
        lit={Set.of(@lit)}
        outlined={@outlined}
      />
      <g id="aim"><Boxes runs={drawing.line_runs(desk.layout, brushing.aim)}/></g>
    </svg>
    <CursorReading/>
    if not desk.source.is_empty() { <figcaption>{desk.source}</figcaption> }
  </figure>
}

// Keeps the keyboard's cursor in sight, and tells a screen reader what's under it.
view CursorReading() {
  task bring_into_view {
    restart on brushing.cursor

    await next_draw()
    if brushing.cursor is not none { Window.scroll_into_view("aim") }
  }

  <p class="sr-only" aria-live="polite">
    if brushing.cursor is some(cell) {
      "{desk.sheet.spelling(brushing.aim)}, {desk.sheet.marks[cell].name}"
    }
  </p>
}

fn steer(event: KeyEvent) {
  if event.ctrl or event.meta or event.alt { return }
  match event.key {
    "ArrowLeft" => brushing.move_cursor(:left, event.shift)
    "ArrowRight" => brushing.move_cursor(:right, event.shift)
    "ArrowUp" => brushing.move_cursor(:up, event.shift)
    "ArrowDown" => brushing.move_cursor(:down, event.shift)
    " " | "Enter" => if not event.repeat { brushing.tap_cursor() }
    else => return
  }

  event.prevent_default()
}

fn spot_under(event: PointerEvent) -> Spot {
  scale = F64(drawing.page_width(desk.layout)) / event.width
  drawing.spot_at(event.x * scale, event.y * scale)
}

// Each point that a finger or a pen has been at since its last event, and none for a mouse. A busy
// page gets a whole flick as one move, whose end doesn't say which way it set off.
fn touch_points(event: PointerEvent) -> List<Point> {
  if not (event.touch or event.pen) { return [] }
  latest = browser.event_of(event.handle)?.as<browser.PointerEvent>()
    else panic("a pointer's handler has its event")

  // An older browser doesn't give these, and nor does any on a plain http site.
  merged = latest.get_coalesced_events() catch _ { [] }
  (merged + [latest]).map(each_event => Point { x: each_event.screen_x, y: each_event.screen_y })
}

fn press(event: PointerEvent) {
  if event.button != 0 { return }
  touch = touch_points(event).last().map(landing => Touch { landing, landed_at: event.time_stamp })
  brushing.press(event.id, spot_under(event), touch)
}

fn can_scroll() -> Bool {
  blotter = document.get_element_by_id("blotter") else panic("the paper lies on it")
  blotter.scroll_height > blotter.client_height or (window.visual_viewport?.scale else 1.0) > 1.0
}

fn follow(event: PointerEvent) {
  spot = spot_under(event)
  brushing.drag(event.id, spot, touch_points(event))
  brushing.hover_over(if event.touch { none } else { spot })
}

view OtherWays() {
  for i, way in wishing.ways key i {
    if i != wishing.chosen {
      <g class="other-way"><Boxes runs={drawing.word_runs(desk.layout, way.cells)}/></g>
    }
  }
}

view Outlines() {
  <g class="outlines"><Boxes runs={drawing.word_runs(desk.layout, comparing.kept)}/></g>
}

view Letters(sheet: Sheet, layout: Layout, lit: Set<Int>, outlined: Set<Int>) {
  <g class="letters" font-size={drawing.font_size} aria-hidden="true">
    for i, cell in sheet.cells key i {
      <text
        x={drawing.letter_x(layout.spots[i])}
        y={drawing.letter_y(layout.spots[i])}
        class={sheet.marks[i].name}
        class.outlined={outlined.has(i)}
        class.lit={lit.has(i)}
        font-size={if cell.is_wide() { some(drawing.wide_font_size) } else { none }}
      >
        {cell.glyph}
      </text>
    }
  </g>
}

view Boxes(runs: [Run]) {
  for run in runs {
    box = run.box()
    <rect x={box.x} y={box.y} width={box.width} height={box.height} rx="4"/>
  }
}
