import json
import test_tabs { BrowserTab, css, open_blank_tab, open_tab }

import ./rules/saved_page { SavedPage }
import ./rules/shelf { Shelf }

// A first visit, on which this passage is then laid out.
pub fn open_page(text: Str) -> BrowserTab {
  tab = open_tab("/")
  start_page(tab, text)
  tab
}

// A visit that finds this text in the browser's storage.
pub fn open_stored(stored: Str) -> BrowserTab {
  tab = open_blank_tab()
  tab.store(:local, "shelf", stored)
  tab.visit("/")
  tab
}

pub fn open_phone(stored: Str? = none, width: Int = 390, height: Int = 800) -> BrowserTab {
  tab = open_blank_tab()
  tab.add_touch_screen()
  tab.resize(width, height)
  if stored is not none { tab.store(:local, "shelf", stored) }
  tab.visit("/")
  tab
}

// The text that these pages are stored as.
pub fn shelf_of(pages: [SavedPage]) -> Text { json.encode(Shelf { pages }) }

// The same for one page that has no marks, in the form from before there were drafts.
pub fn shelf_of_passage(text: Str) -> Text {
  `{"pages":[{"id":"a","source":"","text":` + json.encode(text) + `,"width":40}]}`
}

pub fn stored_text(tab: BrowserTab) -> Text {
  tab.stored(:local, "shelf") else panic("it was saved")
}

// Replaces some of what's saved as another tab would, without this tab's hearing of it.
pub fn miss_save(tab: BrowserTab, was: Str, now: Str) {
  saved = stored_text(tab)
  expect saved.contains(was)
  tab.store(:local, "shelf", saved.replace(was, now), is_heard: false)
}

// Such a save gives these marks to the draft of this name, which had none.
pub fn miss_marks(tab: BrowserTab, name: Str, marks: Str) {
  miss_save(tab, "{name}\",\"marks\":\"\"", "{name}\",\"marks\":\"{marks}\"")
}

// The poem that a first visit opens on.
pub const begun = "Call me the watery part of November"

// These work out where a letter is from the grid's own sizes: a margin of 40, and cells of 12
// by 28.
pub fn x_of(column: Int) -> F64 { F64(46 + 12 * column) }

pub fn y_of(row: Int) -> F64 { F64(54 + 28 * row) }

pub fn point(tab: BrowserTab, row: Int, column: Int) {
  tab.point_at(css("#page"), x_of(column), y_of(row))
}

pub fn dab(tab: BrowserTab, row: Int, column: Int) {
  point(tab, row, column)
  tab.pointer_down()
  tab.pointer_up()
}

pub fn letters(tab: BrowserTab, mark: Str) -> Text {
  tab.texts(css("#page .letters .{mark}")).join("")
}

pub fn poem_shown(tab: BrowserTab) -> Text { tab.texts(css(".poem")).join("") }

// Wishes for the phrase, and keeps its best way.
pub fn keep_phrase(tab: BrowserTab, phrase: Str) {
  tab.paste("Phrase to find", phrase)
  tab.press("enter")
}

pub fn slide_width(tab: BrowserTab, width: Int) {
  tab.click("Page")
  tab.type("Page width", "{width}")
  tab.press("escape")
}

pub fn start_page(tab: BrowserTab, text: Str) {
  tab.click("New page")
  tab.paste("Passage", text)
  tab.click("Lay it out")
}

// The poem as it's drawn, with " / " for a new line. Each fragment's button says what gap follows
// it.
pub fn verse_shown(tab: BrowserTab) -> Text {
  var verse = ""
  for i, fragment in tab.texts(css(".fragment")) {
    verse.add(fragment.trim())
    button = ".poem > .fragment:nth-of-type({i + 1})"
    if tab.count(css("{button} > .gap.space")) == 1 { verse.add(" ") }
    if tab.count(css("{button} + br")) == 1 { verse.add(" / ") }
  }

  verse
}

pub const night = "The night is long. We sat there by the cold sea, and nothing came home."

// Taps the brush where each of these texts begins in `night`. At a width of 90 it's all one row.
pub fn dab_night(tab: BrowserTab, texts: [Str]) {
  for text in texts {
    dab(tab, 0, night.find_bytes(text) else panic("it's in the passage"))
  }
}

pub fn start_night(tab: BrowserTab) {
  start_page(tab, night)
  slide_width(tab, 90)
}

pub fn open_draft(tab: BrowserTab, name: Str) { tab.type("Open draft", name) }

pub fn draft_open(tab: BrowserTab) -> Text { tab.texts(css("#open-draft :checked")).join("") }

pub fn draft_names(tab: BrowserTab) -> List<Text> { tab.texts(css("#open-draft option")) }

// Leaves the dialog open, so that a refusal can be read.
pub fn rename_draft(tab: BrowserTab, old_name: Str, name: Str) {
  tab.click("Rename or delete drafts")
  tab.click("Rename {old_name}")
  tab.type("New name for {old_name}", name)
  tab.press("enter")
}

pub fn delete_draft(tab: BrowserTab, name: Str) {
  tab.click("Rename or delete drafts")
  tab.click("Delete {name}")
  tab.press("escape")
}

pub fn delete_page(tab: BrowserTab, title: Str) {
  tab.click("My pages")
  tab.click("Delete {title}")
  tab.press("escape")
}

// Opens each draft in turn.
pub fn verses(tab: BrowserTab) -> List<Text> {
  draft_names(tab).map(name => {
    open_draft(tab, name)
    verse_shown(tab)
  })
}

pub fn entries(tab: BrowserTab) -> List<Text> {
  tab.click("My pages")
  listed = tab.texts(css(".entry"))
  tab.press("escape")
  listed
}

pub fn compare_with(tab: BrowserTab, name: Str) { tab.type("Draft to compare with", name) }

pub const morning = "It was a beauti-\nful morning, and the well-\nknown light lay on the wa-\nter."

// The page's rows, as the letters are drawn, with a space for each empty column.
pub fn rows_shown(tab: BrowserTab) -> List<Text> {
  var rows = List<Text>(), last_x = 0, last_y = 0
  for i, glyph in tab.texts(css("#page .letters text")) {
    letter = css("#page .letters text:nth-child({i + 1})")
    x = tab.attribute(letter, "x")?.to_int() else panic("it's a number")
    y = tab.attribute(letter, "y")?.to_int() else panic("it's a number")
    if y != last_y {
      rows.push("")
    } else {
      rows[rows.size - 1].add(" ".repeat((x - last_x) / 12 - 1))
    }

    rows[rows.size - 1].add(glyph)
    last_x = x
    last_y = y
  }

  rows
}

pub fn page_shown(tab: BrowserTab) -> Text { rows_shown(tab).join(" ") }

pub fn ask_to_rejoin(tab: BrowserTab) {
  tab.click("Page")
  tab.click("Rejoin broken words")
}

pub fn rejoin_except(tab: BrowserTab, unticked: [Str]) {
  ask_to_rejoin(tab)
  for word in unticked { tab.click(word) }
  tab.click("Rejoin")
}
