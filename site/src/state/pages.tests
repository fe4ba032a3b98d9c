import test_tabs { BrowserTab, css, open_tab }

import ../helpers {
  begun, dab, delete_page, keep_phrase, letters, open_page, open_stored, poem_shown,
  shelf_of_passage, start_page,
}

with test_tabs

test "a pasted passage becomes a clean page, and the old one can be opened again" {
  tab = open_tab("/")
  dab(tab, 7, 24)
  tab.type("Phrase to find", "sea")
  start_page(tab, "Keep <b>dry</b>.")
  expect letters(tab, "undecided") == "Keep<b>dry</b>." and tab.is_disabled("Undo")
  expect tab.value("Phrase to find") == ""
  dab(tab, 0, 9)
  tab.reload()
  tab.click("My pages")
  expect tab.texts(css(".entry")) == [
    "dry Keep <b>dry</b>. (open)",
    "Call me / the watery part of / November soul Herman Melville, Moby-Dick",
  ]
  tab.click(css(".entry", showing: "Melville"))
  expect poem_shown(tab) == "{begun} soul"
}

test "a passage that has no letters, or too many, is refused with the reason" {
  tab = open_tab("/")
  tab.click("New page")
  expect tab.is_disabled("Lay it out")
  tab.type("Passage", "?!")
  expect tab.is_visible("That has no letters in it.") and tab.is_disabled("Lay it out")
  tab.paste("Passage", "word ".repeat(1500))
  expect tab.has_text(css("dialog"), "That’s too long.") and tab.is_disabled("Lay it out")
}

test "a paste outside any field is offered as a page, and outlasts closing the dialog" {
  tab = open_tab("/")
  tab.paste(css("h1"), "Some prose")
  tab.press("escape")
  expect poem_shown(tab) == begun
  tab.click("New page")
  expect tab.value("Passage") == "Some prose"
}

test "a sample brings its credit, which goes if the text is replaced" {
  tab = open_tab("/")
  tab.click("New page")
  tab.click("Walden")
  tab.type("Passage", "Mine")
  expect tab.value("Source, to credit on the page") == ""
  tab.click("Walden")
  tab.click("Replace it")
  tab.click("Lay it out")
  expect tab.texts(css("figcaption")) == ["Henry David Thoreau, Walden"]
  expect letters(tab, "undecided").starts_with("Iwenttothewoods")
}

test "deleting the open page opens another, and can be taken back" {
  tab = open_page("one")
  start_page(tab, "two")
  tab.click("My pages")
  tab.click("Delete two")
  expect tab.texts(css(".entry small")) == ["one (open)"] and letters(tab, "undecided") == "one"
  tab.click("Bring it back")
  expect tab.texts(css(".entry small")) == ["two", "one (open)"]
}

test "marks that couldn't be saved aren't left behind without a question" {
  tab = open_tab("/")
  tab.set_storage_full(true)
  dab(tab, 7, 24)
  start_page(tab, "one")
  expect tab.is_visible("Leave this page?") and poem_shown(tab) == "{begun} soul"
  tab.click("Leave it")
  expect letters(tab, "undecided") == "one"
}

test "bringing the first page back doesn't wipe the fresh one that took its place" {
  tab = open_tab("/")
  dab(tab, 7, 24)
  delete_page(tab, "Herman Melville, Moby-Dick")
  dab(tab, 20, 22)
  tab.click("Bring it back")
  expect poem_shown(tab) == "{begun} ocean"
  tab.click("My pages")
  expect tab.texts(css(".verse")).map(verse => verse.replace(" /", ""))
    == ["{begun} soul", "{begun} ocean"]
}

test "the browser asks before closing on marks that couldn't be saved" {
  tab = open_tab("/")
  tab.set_storage_full(true)
  dab(tab, 7, 24)
  tab.reload()
  expect tab.browser_messages() == ["Leave site?"]
}

test "the browser asks before closing on a passage that's being typed" {
  tab = open_tab("/")
  tab.click("New page")
  tab.type("Passage", "Mine")
  tab.reload()
  expect tab.browser_messages() == ["Leave site?"]
}

test "a passage that's been typed isn't replaced by a sample or a paste without a question" {
  tab = open_tab("/")
  tab.click("New page")
  tab.type("Passage", "Mine")
  if each(true, false) {
    tab.click("Walden")
  } else {
    tab.press("escape")
    tab.paste(css("h1"), "Some prose")
  }

  expect tab.value("Passage") == "Mine" and tab.is_visible("Replace your passage?")
  tab.press("escape")
  expect tab.value("Passage") == "Mine"
}

test "a paste can replace a passage that's been typed" {
  tab = open_tab("/")
  tab.click("New page")
  tab.type("Passage", "Mine")
  tab.press("escape")
  tab.paste(css("h1"), "Some prose")
  tab.click("Replace it")
  expect tab.value("Passage") == "Some prose"
}

type Deed = keep_word | undo | fill_storage | free_storage | type_passage | borrow | paste | lay_out
type Deeds = List<Deed> where it.size <= 5

// She says no to any question.
fn perform(tab: BrowserTab, deed: Deed) {
  match deed {
    :keep_word => keep_phrase(tab, "o")
    :undo => if tab.is_enabled("Undo") { tab.click("Undo") }
    :fill_storage => tab.set_storage_full(true)
    :free_storage => tab.set_storage_full(false)
    :paste => tab.paste(css("h1"), "o own")
    :type_passage | :borrow | :lay_out => tab.click("New page")
  }

  if deed is :type_passage { tab.type("Passage", "own o") }
  if deed is :borrow { tab.click("Walden") }
  if deed is :lay_out and tab.is_enabled("Lay it out") { tab.click("Lay it out") }
  while tab.count(css("dialog[open]")) > 0 { tab.press("escape") }
}

// Her pages with their poems, and then the passage that she has yet to lay out, if it's her own.
fn work_in(tab: BrowserTab) -> (List<Text>, Text?) {
  tab.click("My pages")
  entries = tab.texts(css(".entry"))
  tab.press("escape")
  tab.click("New page")
  typed = tab.value("Passage")
  tab.press("escape")
  (entries, if typed.contains("own o") or typed == "o own" { typed } else { none })
}

test "whatever the poet has done, none of her work goes without a question" (deeds: Deeds) {
  set_time_limit(120s)
  tab = open_stored(shelf_of_passage("o o"))
  for deed in deeds {
    typed = work_in(tab).1
    perform(tab, deed)
    if typed is not none and deed is :borrow | :paste { expect work_in(tab).1 == typed }
  }

  before = work_in(tab)
  tab.reload()
  was_asked = tab.browser_messages() == ["Leave site?"]
  expect was_asked or work_in(tab) == before

  // Nor is she asked for nothing.
  if before.1 is none and not deeds.has(:fill_storage) { expect not was_asked }
}
