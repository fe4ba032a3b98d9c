import test_tabs { css, open_tab }

import ../helpers { begun, dab, letters, open_page, poem_shown }

with test_tabs

fn word(text: Str) -> Text { css(".word", text: text) }

test "pointing at a word lights it, and keeping it moves the list on past it" {
  tab = open_tab("/")
  expect tab.texts(css(".word"))[..4] == ["in", "my", "soul", "whenever"]
  tab.hover(word("towards"))
  expect letters(tab, "lit") == "towards"
  tab.click(word("towards"))
  expect poem_shown(tab) == "{begun} towards"
  expect tab.texts(css(".word")) == ["the", "ocean", "with", "me"]
  expect tab.texts(css("#cuts [aria-selected=true]")) == ["Whole 4"]

  // The bracket beside the page runs down just its last row, which is the 21st.
  expect tab.attribute(css(".stretch"), "d") == "M28 604h-6V624h6"
}

test "the list can go back to the words between two kept ones" {
  tab = open_tab("/")
  tab.click(word("whenever"))
  tab.click("Look earlier")
  expect tab.texts(css(".word")) == ["in", "my", "soul"] and tab.is_disabled("Look earlier")
  tab.click(word("soul"))
  expect poem_shown(tab) == "{begun} soul whenever"
  tab.type("Where to look", "Between “November” and “soul”")
  expect tab.texts(css(".word")) == ["in", "my"]
  tab.click("Look later")
  expect tab.texts(css(".word"))[..2] == ["I", "find"] and tab.is_disabled("Look later")
}

test "the list follows the brush" {
  tab = open_tab("/")
  dab(tab, 20, 22)
  expect tab.texts(css(".word")) == ["with", "me"]
}

test "hidden and stitched words can be kept too" {
  tab = open_tab("/")
  tab.click(css("#cuts [role=tab]", showing: "Hidden"))
  tab.click(word("house"))
  tab.click(css("#cuts [role=tab]", showing: "Stitched"))
  tab.hover(word("hear"))
  expect letters(tab, "lit") == "hear" and tab.count(css("#lit rect")) == 2
  tab.click(word("hear"))
  expect poem_shown(tab) == "{begun} house hear"
}

test "each tab counts its own words" {
  tab = open_page("hearth")
  expect tab.texts(css("#cuts [role=tab]")) == ["Whole 1", "Hidden 5", "Stitched 3"]
  tab.click("Stitched 3")
  expect tab.texts(css(".word")) == ["heat", "her", "eat"]
}

test "a double click keeps one word" {
  tab = open_tab("/")
  tab.double_click(word("in"))
  expect poem_shown(tab) == "{begun} in"
}

test "a page with nothing left says so" {
  tab = open_tab("/")
  tab.click("Page")
  tab.click("Erase all that’s undecided")
  expect tab.is_visible("No words are left. Undecide some letters to bring them back.")
}
