import test_tabs { css, open_tab }

import ../helpers {
  dab, dab_night, delete_page, draft_names, draft_open, entries, keep_phrase, letters, night,
  open_draft, open_page, open_stored, point, rename_draft, slide_width, start_night, start_page,
  verse_shown, verses,
}

with test_tabs

test "a page from before there were drafts can be copied, and both drafts come back at a new width" {
  marks = "...kkkkk......................kkkkkkk....................."
  tab = open_stored(
    `{"pages":[{"id":"a","source":"Log","text":"`
      + night
      + `","width":90,"marks":"`
      + marks
      + `","seams":[]}]}`
  )
  expect draft_names(tab) == ["Draft 1"] and verse_shown(tab) == "night / cold sea"
  tab.click("Copy this draft")
  dab_night(tab, ["home"])
  tab.click("Erase")
  dab_night(tab, ["cold"])
  expect draft_open(tab) == "Draft 2" and verse_shown(tab) == "night / sea home"
  open_draft(tab, "Draft 1")
  expect verse_shown(tab) == "night / cold sea" and letters(tab, "erased") == ""
  tab.click("Export")
  tab.click("Save text")
  expect tab.downloads().map(file => file.text()) == ["night\ncold sea"]
  tab.click("Close")
  slide_width(tab, 20)
  tab.reload()
  expect entries(tab) == ["night / cold sea Log (open) 2 drafts, at “Draft 1”"]
  expect draft_open(tab) == "Draft 1" and verse_shown(tab) == "night / cold sea"
  expect tab.attribute(css("#page"), "viewBox")?.starts_with("0 0 320 ") == true
  open_draft(tab, "Draft 2")
  expect verse_shown(tab) == "night / sea home" and letters(tab, "erased") == "cold"
  expect tab.attribute(css("#page"), "viewBox")?.starts_with("0 0 320 ") == true
}

test "each draft has its own undo and redo, which outlast switching" {
  tab = open_tab("/")
  start_night(tab)
  dab_night(tab, ["night"])
  tab.click("Erase")
  dab_night(tab, ["sea"])
  tab.click("Blank draft")
  expect tab.is_disabled("Undo")
  tab.type("Phrase to find", "sea")
  expect letters(tab, "lit") == "sea"
    and tab.has_text(css(".way[aria-pressed=true]"), "whole words")
  tab.press("enter")
  open_draft(tab, "Draft 1")
  tab.click("Undo")
  tab.click("Undo")
  expect letters(tab, "kept") == "" and letters(tab, "erased") == "" and tab.is_disabled("Undo")
  open_draft(tab, "Draft 2")
  expect verse_shown(tab) == "sea" and tab.is_disabled("Redo")
  open_draft(tab, "Draft 1")
  tab.click("Redo")
  expect verse_shown(tab) == "night" and letters(tab, "erased") == ""
}

test "a copy has its original's gaps, and nothing to undo" {
  tab = open_tab("/")
  tab.click("Gap after watery: space")
  tab.click("Copy this draft")
  expect verse_shown(tab) == "Call me / the watery / part of / November" and tab.is_disabled("Undo")
  tab.click("Gap after watery: new line")
  open_draft(tab, "Draft 1")
  expect verse_shown(tab) == "Call me / the watery / part of / November"
}

test "clearing every mark is one step of undo, and leaves the other drafts alone" {
  tab = open_page("the cold sea at night")
  keep_phrase(tab, "cold sea")
  tab.click("Gap after cold: space")
  tab.click("Erase")
  dab(tab, 0, 0)
  tab.click("Copy this draft")
  tab.click("Page")
  tab.click("Clear every mark")
  expect draft_open(tab) == "Draft 2" and letters(tab, "undecided") == "thecoldseaatnight"
  expect verses(tab) == ["cold / sea", ""]
  tab.click("Undo")
  expect draft_open(tab) == "Draft 2" and verse_shown(tab) == "cold / sea"
  expect letters(tab, "erased") == "the" and tab.is_disabled("Undo")
}

test "a page reopens at the draft that was last open, without another page's undo" {
  tab = open_tab("/")
  tab.click("Gap after watery: space")
  tab.click("Blank draft")
  start_page(tab, "one")
  expect draft_names(tab) == ["Draft 1"]
  tab.click("My pages")
  tab.click(css(".entry", showing: "Melville"))
  expect draft_open(tab) == "Draft 2"
  open_draft(tab, "Draft 1")
  expect tab.is_disabled("Undo")
}

test "the first page comes back at its last draft, in place of the fresh one that stood in for it" {
  tab = open_tab("/")
  tab.click("Blank draft")
  delete_page(tab, "Herman Melville, Moby-Dick")
  expect draft_names(tab) == ["Draft 1"]
  tab.click("Bring it back")
  expect draft_open(tab) == "Draft 2" and entries(tab).size == 1
}

test "the keyboard can switch drafts and then undo, and a stroke that's under way lands in neither" {
  tab = open_page("one two")
  tab.press_in(css("#page"), "right")
  tab.press("space")
  tab.click("Blank draft")
  point(tab, 0, 4)
  tab.pointer_down()
  tab.press_in("Open draft", "up")
  tab.pointer_up()
  expect draft_open(tab) == "Draft 1" and verse_shown(tab) == "one"
  tab.press_in("Open draft", "ctrl+z")
  expect verse_shown(tab) == ""
  tab.press_in("Open draft", "down")
  expect draft_open(tab) == "Draft 2" and verse_shown(tab) == ""
}

test "a shortcut works from a list of drafts, and doesn't pick the draft that begins with its key" {
  tab = open_tab("/")
  tab.click("Blank draft")
  rename_draft(tab, "Draft 1", "Ending")
  tab.click("Close")
  tab.press_in(each("Open draft", "Draft to compare with"), "e")
  expect tab.texts(css(".toolbar [aria-pressed=true]")) == ["Erase", "Word"]
  expect draft_open(tab) == "Draft 2" and letters(tab, "outlined") == ""
}

test "a thirteenth draft is refused, with the reason" {
  tab = open_tab("/")
  for _ in 0..11 { tab.click("Blank draft") }
  tab.click(each("Blank draft", "Copy this draft"))
  expect draft_names(tab) == List.filled_by(12, i => "Draft {i + 1}")
  expect tab.is_visible("A page holds 12 drafts. Delete one to make room for another.")
}
