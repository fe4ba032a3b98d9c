import test_tabs { BrowserTab, css, open_tab, wait }

import ../helpers {
  begun, dab, letters, open_phone, poem_shown, point, slide_width, start_page, x_of, y_of,
}

with test_tabs

// The first two rows are these.
//   Call me Ishmael. Some years ago—never mind how long
//   precisely—having little or no money in my purse, and
fn open_clean_page() -> BrowserTab {
  tab = open_tab("/")
  tab.click("Page")
  tab.click("Clear every mark")
  slide_width(tab, 56)
  tab
}

test "a tap keeps a word, and a second tap lets it go" {
  tab = open_clean_page()
  dab(tab, 1, 31)
  dab(tab, 0, 18)
  expect poem_shown(tab) == "Some money"
  dab(tab, 0, 20)
  expect poem_shown(tab) == "money"
}

test "a drag paints as it goes, and is one step to undo" {
  tab = open_clean_page()
  tab.click("Erase")
  tab.click("Letter")
  point(tab, 0, 2)
  tab.pointer_down()
  point(tab, 0, 6)
  expect letters(tab, "erased") == "llme"
  point(tab, 0, 10)
  tab.pointer_up()
  expect letters(tab, "erased") == "llmeIsh"
  tab.click("Undo")
  expect letters(tab, "erased") == ""
  tab.press("ctrl+shift+z")
  expect letters(tab, "erased") == "llmeIsh" and tab.is_disabled("Redo")
}

test "the line brush erases round a kept word, and Undecide brings letters back" {
  tab = open_clean_page()
  dab(tab, 0, 23)
  tab.press("e")
  tab.press("3")
  dab(tab, 0, 54)
  expect letters(tab, "erased") == "CallmeIshmael.Someago—nevermindhowlong"
  expect poem_shown(tab) == "years"
  tab.press("u")
  tab.press("2")
  dab(tab, 0, 9)
  expect letters(tab, "erased") == "Callme.Someago—nevermindhowlong"
}

test "a stroke that's cut short by Escape or Undo leaves nothing" {
  key = each("escape", "ctrl+z")
  tab = open_clean_page()
  dab(tab, 1, 31)
  point(tab, 0, 0)
  tab.pointer_down()
  point(tab, 0, 10)
  tab.press(key)
  point(tab, 0, 20)
  tab.pointer_up()
  expect letters(tab, "kept") == if key == "escape" { "money" } else { "" }
}

test "a finger paints, unless it's interrupted or a second finger joins it" {
  tab = open_clean_page()
  page = css("#page")
  tab.finger_down(page, x_of(0), y_of(0))
  tab.finger_move(page, x_of(6), y_of(0))
  tab.cancel_touch()
  tab.finger_down(page, x_of(0), y_of(0))
  tab.finger_down(page, x_of(20), y_of(1), finger: 2)
  tab.finger_up()
  tab.finger_up(finger: 2)
  expect letters(tab, "kept") == ""
  tab.finger_down(page, x_of(0), y_of(0))
  tab.finger_move(page, x_of(6), y_of(0))
  tab.finger_up()
  expect poem_shown(tab) == "Call me"
}

test "a press in the margin isn't a step to undo" {
  tab = open_tab("/")
  dab(tab, 2, -2)
  expect tab.is_disabled("Undo")
}

test "a new width moves the letters, and their marks go with them" {
  tab = open_clean_page()
  dab(tab, 1, 31)
  tab.click("Erase")
  dab(tab, 0, 9)
  slide_width(tab, 20)
  expect letters(tab, "kept") == "money" and letters(tab, "erased") == "Ishmael"

  // The rows are now "Call me Ishmael.", "Some years ago—never", "mind how long",
  // "precisely—having" and "little or no money".
  slip = css(".slips rect")
  expect ["x", "y", "width"].map(name => tab.attribute(slip, name) else "") == ["195", "154", "62"]
  expect (tab.attribute(css(".ink"), "d") else "").starts_with("M138 42L")
  dab(tab, 4, 13)
  expect letters(tab, "erased") == "Ishmaelmoney"
}

test "erasing all that's undecided spares the poem" {
  tab = open_tab("/")
  tab.click("Page")
  tab.click("Erase all that’s undecided")
  expect letters(tab, "undecided") == ""
  expect poem_shown(tab) == begun
}

test "the keyboard can move the brush and paint with it" {
  tab = open_clean_page()
  reading = css(".paper .sr-only")
  tab.press_in(css("#page"), "right")
  expect tab.texts(reading) == ["Call, undecided"]
  for key in ["left", "right", "space"] { tab.press(key) }
  expect tab.texts(reading) == ["me, kept"]
  for key in ["down", "e", "shift+right", "shift+right"] { tab.press(key) }
  expect poem_shown(tab) == "me" and letters(tab, "erased") == "precisely—having"
}

test "a menu that opens over a stroke ends it, since its release may never be heard" {
  tab = open_clean_page()
  point(tab, 0, 0)
  tab.pointer_down()
  expect letters(tab, "kept") == "Call"
  tab.fire_event(css("#page"), "contextmenu")
  point(tab, 0, 20)
  expect letters(tab, "kept") == ""
}

test "the thread runs from one kept word to the next, and the brush shows what it would take" {
  tab = open_clean_page()
  dab(tab, 0, 0)
  dab(tab, 1, 31)
  expect tab.attribute(css(".thread:not(.lit)"), "d") == "M64 66C64 69 430 67 430 70"
  point(tab, 0, 9)
  expect ["x", "width"].map(name => tab.attribute(css("#aim rect"), name) else "") == ["135", "86"]
}

fn open_long_page(repeats: Int) -> BrowserTab {
  tab = open_phone()
  start_page(tab, "one two three four five six seven eight nine ten ".repeat(repeats))
  tab.tap("Erase")
  tab.tap("Line")
  tab
}

const blotter = css("#blotter")

// A test's finger can't fling the page, so the wheel moves it as a fling would.
fn glide(tab: BrowserTab, step: F64) {
  for _ in 0..8 {
    tab.scroll_by(blotter, 0.0, step)
    wait(50ms)
  }
}

test "a touch that stops the page gliding paints nothing, and a tap a second later does" {
  set_time_limit(120s)
  tab = open_long_page(150)
  glide(tab, 40.0)
  tab.finger_down(blotter, 150.0, 150.0)
  tab.finger_up()
  expect letters(tab, "erased") == "" and tab.is_disabled("Undo")
  wait(1s)
  tab.finger_down(blotter, 150.0, 150.0)
  tab.finger_up()
  expect letters(tab, "erased").size > 20 and tab.is_enabled("Undo")
}

type Gesture = tap | hold | sweep | hold_then_sweep

fn touch(tab: BrowserTab, gesture: Gesture) {
  tab.finger_down(blotter, 60.0, 150.0)
  if gesture is :hold | :hold_then_sweep { wait(2s) }
  if gesture is :sweep | :hold_then_sweep { tab.finger_move(blotter, 250.0, 150.0) }
  tab.finger_up()
}

test "no touch that begins on a moving page changes it, and any does once it's been still" {
  set_time_limit(120s)
  tab = open_long_page(30)
  for tool in each(["Keep", "Word"], ["Erase", "Line"]) { tab.tap(tool) }
  gesture = each(Gesture.all)
  saved = tab.stored(:local, "shelf")
  for step in [40.0, -20.0, 1.0] {
    glide(tab, step)
    touch(tab, gesture)
    expect tab.stored(:local, "shelf") == saved and tab.is_disabled("Undo")
    expect letters(tab, "kept") == "" and letters(tab, "erased") == ""
  }

  glide(tab, 10.0)
  wait(450ms)
  touch(tab, gesture)
  expect tab.stored(:local, "shelf") != saved and tab.is_enabled("Undo")
}

test "a mouse paints straight after the wheel has turned" {
  tab = open_long_page(30)
  glide(tab, 40.0)
  tab.point_at(blotter, 150.0, 150.0)
  tab.pointer_down()
  tab.scroll_by(blotter, 0.0, 1.0)
  tab.pointer_up()
  expect tab.is_enabled("Undo")
}

test "a touch paints nothing if it was heard just before the page's move was" {
  tab = open_long_page(30)
  tab.finger_down(blotter, 150.0, 150.0)
  tab.fire_event(blotter, "scroll")
  tab.finger_up()
  expect tab.is_disabled("Undo")
}
