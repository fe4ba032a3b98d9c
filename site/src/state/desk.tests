import test_tabs { BrowserTab, css, open_tab, wait }

import ../helpers {
  begun, dab, keep_phrase, letters, miss_marks, miss_save, open_page, open_stored, poem_shown,
  shelf_of, shelf_of_passage, slide_width, start_page, verse_shown,
}
import ../rules/drafts { Drafts }
import ../rules/helpers as sketching { Sketch }
import ../rules/poem

with test_tabs

test "marks, gaps and the width are all there after a reload" {
  tab = open_tab("/")
  keep_phrase(tab, "swordship")
  slide_width(tab, 30)
  erased = letters(tab, "erased")
  tab.reload()
  expect poem_shown(tab) == "{begun} swordship" and letters(tab, "erased") == erased
  tab.click("Page")
  expect tab.value("Page width") == "30"
}

test "an undo is saved too" {
  tab = open_tab("/")
  dab(tab, 7, 24)
  tab.click("Undo")
  tab.reload()
  expect poem_shown(tab) == begun
}

test "two tabs on one page take turns, and Undo can't take back the other's work" {
  (first, second) = (open_tab("/"), open_tab("/"))
  dab(first, 7, 24)
  wait(1s)
  dab(second, 20, 22)
  wait(1s)
  expect poem_shown(first) == "{begun} soul ocean" and poem_shown(second) == poem_shown(first)
  expect first.is_disabled("Undo") and second.is_enabled("Undo")
}

test "a tab that missed another's save doesn't save over it" {
  tab = open_page("one two")
  miss_marks(tab, "Draft 1", "kkk...")
  dab(tab, 0, 4)
  expect poem_shown(tab) == "two"
  tab.reload()
  tab.click("My pages")
  expect tab.texts(css(".verse")) == ["two", "one"]
}

test "a tab that missed a save of some other page goes on with its own, and can still undo" {
  tab = open_page("old")
  start_page(tab, "one two")
  miss_save(tab, `"old"`, `"new"`)
  dab(tab, 0, 4)
  expect poem_shown(tab) == "two" and tab.is_enabled("Undo")
  tab.click("My pages")
  expect tab.texts(css(".entry")) == ["two one two (open)", "Nothing kept yet new"]
}

test "a tab that couldn't save doesn't take another's version, or make copies of its own" {
  first = open_page("one two three")
  first.set_storage_full(true)
  dab(first, 0, 0)
  first.set_storage_full(false)
  second = open_tab("/")
  dab(second, 0, 8)
  wait(1s)
  dab(first, 0, 4)
  wait(1s)
  expect poem_shown(first) == "one two" and poem_shown(second) == "three"
  first.click("My pages")
  expect first.texts(css(".verse")) == ["one two", "three"]
}

test "the page opens even if what was saved is damaged" {
  tab = open_stored(each("\{oops", shelf_of_passage("")))
  expect poem_shown(tab) == begun
}

test "work goes on when the browser's storage is full" {
  tab = open_tab("/")
  tab.set_storage_full(true)
  dab(tab, 7, 24)
  dab(tab, 20, 22)
  expect poem_shown(tab) == "{begun} soul ocean"
  expect tab.screen().contains("saved")
}

fn expect_drawn(tab: BrowserTab, wanted: Sheet, columns: Width) {
  expect verse_shown(tab) == poem.text(wanted).replace("\n", " / ")
  expect tab.count(css("#page .letters text")) == wanted.cells.size

  // Each of these matches only a letter that has the right mark, and is at the right spot.
  var selectors = List<Text>()
  for cell, spot in Layout(wanted.cells, columns).spots {
    (x, y) = (46 + 12 * spot.column, 60 + 28 * spot.row)
    selectors.push("#page .{wanted.marks[cell].name}:nth-child({cell + 1})[x='{x}'][y='{y}']")
  }

  expect tab.texts(css(selectors.join(", "))) == wanted.cells.map(cell => cell.glyph)
}

type Sketches = List<Sketch> where it.size <= 12

test "any saved page is drawn with its marks and gaps, at each new width and after a reload" (
  sketches: Sketches,
  widths: [Width; 2],
) {
  set_time_limit(120s)

  // The sketches come three times, so that even a few of them fill more than a row.
  all = sketches + sketches + sketches
  wanted = sketching.sketched(all)
  if not wanted.cells.any(cell => cell.is_letter()) { return }
  text = all.map(sketch => sketch.sign.text).join("")
  saved = SavedPage { id: "a", source: "", text, width: 20, drafts: Drafts() }.with_marks_of(wanted)
  tab = open_stored(shelf_of([saved]))
  expect_drawn(tab, wanted, 20)
  for columns in widths {
    slide_width(tab, columns)
    expect_drawn(tab, wanted, columns)
  }

  tab.reload()
  expect_drawn(tab, wanted, widths[1])
}
