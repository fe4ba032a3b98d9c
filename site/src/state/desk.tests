import test_tabs { BrowserTab, css, open_tab }

import ../helpers {
  begun, dab, keep_phrase, letters, open_page, open_stored, poem_shown, point, shelf_of,
  slide_width, verse_shown,
}
import ../rules/drafts { Drafts }
import ../rules/helpers as sketching { Sketch }
import ../rules/poem

with test_tabs

test "marks, gaps and the width are all there after a reload" {
  tab = open_tab("/")
  keep_phrase(tab, "swordship")
  slide_width(tab, 30)
  erased = letters(tab, "erased")
  tab.reload()
  expect poem_shown(tab) == "{begun} swordship" and letters(tab, "erased") == erased
  tab.click("Page")
  expect tab.value("Page width") == "30"
}

test "an undo is saved too" {
  tab = open_tab("/")
  dab(tab, 7, 24)
  tab.click("Undo")
  tab.reload()
  expect poem_shown(tab) == begun
}

test "undo goes back 300 steps, and no further" {
  set_time_limit(5m)
  tab = open_page("one two")
  point(tab, 0, 0)
  for _ in 0..301 {
    tab.pointer_down()
    tab.pointer_up()
  }

  for _ in 0..299 { tab.click("Undo") }
  expect tab.is_enabled("Undo") and poem_shown(tab) == ""
  tab.click("Undo")
  expect tab.is_disabled("Undo") and poem_shown(tab) == "one"
}

fn expect_drawn(tab: BrowserTab, wanted: Sheet, columns: Width) {
  expect verse_shown(tab) == poem.text(wanted).replace("\n", " / ")
  expect tab.count(css("#page .letters text")) == wanted.cells.size

  // Each of these matches only a letter that has the right mark, and is at the right spot.
  var selectors = List<Text>()
  for cell, spot in Layout(wanted.cells, columns).spots {
    (x, y) = (46 + 12 * spot.column, 60 + 28 * spot.row)
    selectors.push("#page .{wanted.marks[cell].name}:nth-child({cell + 1})[x='{x}'][y='{y}']")
  }

  expect tab.texts(css(selectors.join(", "))) == wanted.cells.map(cell => cell.glyph)
}

type Sketches = List<Sketch> where it.size <= 12

test "any saved page is drawn with its marks and gaps, at each new width and after a reload" (
  sketches: Sketches,
  widths: [Width; 2],
) {
  set_time_limit(120s)

  // The sketches come three times, so that even a few of them fill more than a row.
  all = sketches + sketches + sketches
  wanted = sketching.sketched(all)
  if not wanted.cells.any(cell => cell.is_letter()) { return }
  text = all.map(sketch => sketch.sign.text).join("")
  saved = SavedPage { id: "a", source: "", text, width: 20, drafts: Drafts() }.with_marks_of(wanted)

  tab = open_stored(shelf_of([saved]))
  expect_drawn(tab, wanted, 20)
  for columns in widths {
    slide_width(tab, columns)
    expect_drawn(tab, wanted, columns)
  }

  tab.reload()
  expect_drawn(tab, wanted, widths[1])
}
