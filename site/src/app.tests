import test_tabs { css, open_tab, role }

import ./helpers {
  begun, compare_with, dab, draft_names, draft_open, entries, letters, open_draft, open_page,
  open_phone, poem_shown, point, rename_draft, shelf_of, slide_width, verse_shown,
}
import ./rules/drafts { Drafts }
import ./rules/saved_page { SavedPage }
import ./samples/samples { Sample }

with test_tabs

test "a first visit shows a poem that's under way" {
  tab = open_tab("/")
  expect tab.texts(css(".poem")) == [begun]
  expect tab.texts(css("#page .kept")).join("") == "CallmethewaterypartofNovember"
  expect tab.texts(css("#page .erased")).join("").starts_with("Ishmael.Someyearsago")
  expect tab.texts(css("#page .undecided")).join("").starts_with("inmysoul;")
}

test "README.md's first poem comes out as it shows" {
  tab = open_page("The night is long. We sat there by the cold sea, and nothing came home.")
  dab(tab, 0, 4)
  expect verse_shown(tab) == "night"
  tab.type("Phrase to find", "cold sea")
  expect letters(tab, "lit") == "coldsea"
  tab.press("enter")
  tab.click(css(".word", text: "home"))
  expect verse_shown(tab) == "night / cold sea home"
  tab.click("Gap after sea: space")
  tab.click("Export")
  tab.click("Save text")
  expect tab.downloads().map(file => (file.name, file.text()))
    == [("night-cold-sea-home.txt", "night\ncold sea\nhome")]
}

test "a phone gets a narrower page, and the panels as tabs" {
  tab = open_phone(width: 360, height: 740)
  expect tab.attribute(css("#page"), "viewBox")?.starts_with("0 0 464 ") == true
  tab.tap(role(:tab, "Wish"))
  tab.type("Phrase to find", "in my soul")
  tab.tap("Keep this way")
  expect not tab.overflows_horizontally(css("html, .masthead, .toolbar, .side"))
  tab.tap(role(:tab, "Poem"))
  expect poem_shown(tab) == "{begun} in my soul"
}

test "a phrase that's half typed outlasts a change of window, and / goes back to it" {
  tab = open_tab("/")
  tab.type("Phrase to find", "the oce")
  tab.resize(900, 700)
  tab.press("/")
  expect tab.is_focused("Phrase to find") and tab.value("Phrase to find") == "the oce"
}

test "? opens the help, and shortcuts leave a field its letters" {
  tab = open_tab("/")
  tab.press("?")
  expect tab.has_text(css("dialog"), "Brush a line at a time")
  expect tab.has_text(css("dialog"), "switch drafts")
  expect tab.has_text(css("dialog"), "Rejoin broken words")
  tab.press("escape")
  tab.type("Phrase to find", "eu3?")
  expect tab.texts(css(".toolbar [aria-pressed=true]")) == ["Keep", "Word"]
}

test "nothing that a person does at random breaks the page" {
  set_time_limit(120s)
  open_tab("/").run_random_steps(60)
}

test "a passage of nearly the greatest length can be brushed, searched and laid out again" {
  set_time_limit(120s)
  tab = open_page(Sample.all.map(sample => sample.text).join("\n").repeat(2))
  point(tab, 0, 0)
  tab.pointer_down()
  for column in 1..7 { point(tab, 0, column) }
  tab.pointer_up()
  tab.type("Phrase to find", "the sublime creature")
  tab.press("enter")
  slide_width(tab, 90)
  expect poem_shown(tab) == "Call me the sublime creature"
}

fn long_name(number: Int) -> Text { "{"W".repeat(39)}{Char(u8(96 + number))}" }

test "twelve drafts of the longest passage fit a phone, and one with no room left becomes a page" {
  set_time_limit(120s)
  var made = Drafts(marks: "kkkk")
  for number in 1..=11 {
    if number > 1 { made.add(copy made.opened()) }
    made.rename(made.open_id, long_name(number))
  }

  saved = SavedPage {
    id: "a",
    source: "Log",
    text: "salt wind ".repeat(750),
    width: 32,
    drafts: made,
  }

  tab = open_phone(stored: shelf_of([saved]))
  tab.tap("Copy this draft")
  rename_draft(tab, "Draft 1", long_name(12))
  tab.press("escape")
  tab.tap("Blank draft")
  expect draft_names(tab) == List.filled_by(12, i => long_name(i + 1))
  expect tab.is_visible("A page holds 12 drafts. Delete one to make room for another.")
  for name in draft_names(tab) {
    open_draft(tab, name)
    expect draft_open(tab) == name
  }

  compare_with(tab, long_name(1))
  expect not tab.overflows_horizontally(css("html, .side, .panel"))
  tab.tap("Rename or delete drafts")
  expect not tab.overflows_horizontally(css("dialog, dialog li"))
  tab.tap("Delete {long_name(12)}")
  tab.press("escape")
  expect not tab.overflows_horizontally(css(".toast"))
  tab.tap("Blank draft")
  tab.tap("Bring it back")
  expect entries(tab)
    == ["salt Log “{long_name(12)}”", "Nothing kept yet Log (open) 12 drafts, at “Draft 1”"]
}
