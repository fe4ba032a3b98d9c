import test_tabs { BrowserTab, TestColor, becomes_true, css, open_tab, wait }

import ../helpers { dab, keep_phrase, open_page, slide_width }

with test_tabs

const ink = TestColor { r: 26, g: 23, b: 20, a: 255 }
const paper = TestColor { r: 250, g: 244, b: 230, a: 255 }

// At a width of 20, "Salt" and "<sea>" are kept, "wind" is erased and "and" is undecided.
fn open_export() -> BrowserTab {
  tab = open_page("Salt wind and\n\n<sea>")
  slide_width(tab, 20)
  for (row, column) in [(0, 0), (2, 0), (2, 1), (2, 4)] { dab(tab, row, column) }
  tab.click("Erase")
  dab(tab, 0, 5)
  tab.click("Export")
  wait(100ms)
  tab
}

fn saved_letters(tab: BrowserTab) -> Text {
  tab.click("Save SVG")
  wait(2s)
  file = tab.downloads().last() else panic("nothing was saved")
  parts = file.text().split_text("</text>").list()
  parts[..parts.size - 1].map(part => part.cut_last('>').1 else "").join("")
}

// The color near the top of a cell, above its letter. The page is 320 wide.
fn color_of(tab: BrowserTab, row: Int, column: Int) -> TestColor {
  scale = tab.bounding_box(css("canvas")).width / 320.0
  tab.color_at(css("canvas"), F64(46 + 12 * column) * scale, F64(44 + 28 * row) * scale)
}

test "the text file has the poem and nothing else" {
  tab = open_export()
  tab.click("Save text")
  expect tab.downloads().map(file => (file.name, file.text())) == [("salt-sea.txt", "Salt\n<sea>")]
}

test "a file is named after the poem's first five words, or else erasure" {
  tab = open_page("One two three four five six seven")
  tab.click("Export")
  tab.click("Save SVG")
  tab.click("Close")
  keep_phrase(tab, "One two three four five six seven")
  tab.click("Export")
  tab.click("Save text")
  expect tab.downloads().map(file => file.name) == ["erasure.svg", "one-two-three-four-five.txt"]
}

test "the SVG has only the letters that show" {
  tab = open_export()
  expect saved_letters(tab) == "Salt&lt;sea&gt;"
  tab.click("Black out what’s undecided")
  expect saved_letters(tab) == "Saltand&lt;sea&gt;"
  expect tab.downloads()[0].text().contains(`<path d="M102 42L`)
}

test "the picture is black where it should be, and exporting changes no mark" {
  tab = open_export()
  expect [1, 6, 11].map(column => color_of(tab, 0, column)) == [paper, ink, ink]
  tab.click("Black out what’s undecided")
  wait(100ms)
  expect [1, 6, 11].map(column => color_of(tab, 0, column)) == [paper, ink, paper]
  tab.click("Close")
  expect tab.texts(css(".tally")) == ["7 letters kept, 4 erased, 3 undecided."]
}

test "a kept letter is painted in its cell" {
  tab = open_export()
  scale = tab.bounding_box(css("canvas")).width / 320.0
  across = List.filled_by(12, x => tab.color_at(css("canvas"), F64(40 + x) * scale, 54.0 * scale))
  expect across.any(color => color.r < 100)
}

test "every kept letter is painted in its own cell, and no letter shows through the ink" {
  tab = open_export()
  scale = tab.bounding_box(css("canvas")).width / 320.0
  tab.click("Thread the words together")
  wait(100ms)
  for (row, column, is_kept) in [
    (0, 3, true), (2, 1, true), (2, 3, true), (0, 6, false), (0, 11, false),
  ] {
    across = List.filled_by(10, x => {
      tab.color_at(css("canvas"), F64(41 + 12 * column + x) * scale, F64(55 + 28 * row) * scale)
    })

    expect across.any(color => color.r < 100) and across.all(color => color == ink) != is_kept
  }
}

test "the thread can be left out" {
  tab = open_export()
  tab.click("Save SVG")
  tab.click("Thread the words together")
  tab.click("Save SVG")
  expect tab.downloads().map(file => file.text().contains("M64 66C64 90 70 74 70 98"))
    == [true, false]
}

test "the PNG is the page at twice its size" {
  tab = open_export()
  tab.click("Save PNG")
  expect becomes_true(10s, () => tab.downloads().size == 1)
  file = tab.downloads()[0]
  expect file.name == "salt-sea.png" and file.body[1..4] == "PNG".bytes
  expect file.body.be32(16) == 640 and file.body.be32(20) == 328
}

test "the source is credited under the page" {
  tab = open_tab("/")
  tab.click("Export")
  expect saved_letters(tab) == "CallmethewaterypartofNovemberHerman Melville, Moby-Dick"
}
