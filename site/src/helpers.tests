import test_tabs { BrowserTab, css }

// These work out where a letter is from the grid's own sizes: a margin of 40, and cells of 12
// by 28.
pub fn x_of(column: Int) -> F64 { F64(46 + 12 * column) }

pub fn y_of(row: Int) -> F64 { F64(54 + 28 * row) }

pub fn point(tab: BrowserTab, row: Int, column: Int) {
  tab.point_at(css("#page"), x_of(column), y_of(row))
}

pub fn dab(tab: BrowserTab, row: Int, column: Int) {
  point(tab, row, column)
  tab.pointer_down()
  tab.pointer_up()
}

pub fn letters(tab: BrowserTab, mark: Str) -> Text {
  tab.texts(css("#page .letters .{mark}")).join("")
}

pub fn poem_shown(tab: BrowserTab) -> Text { tab.texts(css(".poem")).join("") }

pub fn slide_width(tab: BrowserTab, width: Int) {
  tab.click("Page")
  tab.type("Page width", "{width}")
  tab.press("escape")
}

pub fn start_page(tab: BrowserTab, text: Str) {
  tab.click("New page")
  tab.paste("Passage", text)
  tab.click("Lay it out")
}
