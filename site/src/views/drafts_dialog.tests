import test_tabs { BrowserTab, css, open_tab, wait }

import ../helpers {
  delete_draft, draft_names, draft_open, entries, keep_phrase, open_draft, open_page, open_phone,
  rename_draft, start_page, verse_shown, verses,
}

with test_tabs

fn open_three_drafts() -> BrowserTab {
  tab = open_tab("/")
  tab.click("Blank draft")
  tab.click("Blank draft")
  rename_draft(tab, "Draft 2", " Tide ")
  tab.click("Close")
  tab
}

test "a new name is trimmed and saved, and the old one is free for the next draft" {
  tab = open_three_drafts()
  tab.reload()
  expect draft_names(tab) == ["Draft 1", "Tide", "Draft 3"] and draft_open(tab) == "Draft 3"
  tab.click("Blank draft")
  expect draft_names(tab) == ["Draft 1", "Tide", "Draft 3", "Draft 2"]
}

test "a name that's taken, blank or too long is refused, with the reason" {
  (name, reason) = each(
    ("tide", "Another draft has that name."),
    ("   ", "A draft needs a name."),
    ("x".repeat(41), "That’s too long. A name has at most 40 characters."),
  )

  tab = open_three_drafts()
  rename_draft(tab, "Draft 3", name)
  expect tab.texts(css("dialog form [role=alert]")) == [reason]
  tab.click("Cancel")
  expect tab.is_focused("Rename Draft 3") and draft_names(tab) == ["Draft 1", "Tide", "Draft 3"]
}

test "the list has each draft's own poem, and renaming leaves undo alone" {
  tab = open_tab("/")
  tab.click("Blank draft")
  keep_phrase(tab, "sea")
  tab.click("Blank draft")
  tab.type("Open draft", "Draft 2")
  rename_draft(tab, "Draft 2", "Tide")
  expect tab.texts(css(".about")) == [
    "Draft 1 Call me / the watery part of / November",
    "Tide (open) sea",
    "Draft 3 Nothing kept yet",
  ]
  tab.click("Close")
  expect tab.is_enabled("Undo")
}

test "a deleted draft comes back to its place, under a new name if its own has been taken" {
  tab = open_three_drafts()
  keep_phrase(tab, "sea")
  tab.click("Blank draft")
  open_draft(tab, "Draft 3")
  delete_draft(tab, "Draft 3")
  expect draft_open(tab) == "Tide" and verse_shown(tab) == ""
  tab.click("Blank draft")
  expect draft_open(tab) == "Draft 3" and tab.is_disabled("Undo")
  tab.click("Bring it back")
  expect draft_names(tab) == ["Draft 1", "Tide", "Draft 4", "Draft 2", "Draft 3"]
  expect draft_open(tab) == "Draft 3" and verses(tab)[1..] == ["", "sea", "", ""]
  open_draft(tab, "Draft 4")
  expect tab.is_enabled("Undo")
}

test "deleting the first draft opens the next, and the only one can't be deleted" {
  tab = open_three_drafts()
  open_draft(tab, "Draft 1")
  delete_draft(tab, "Draft 1")
  expect draft_open(tab) == "Tide"
  delete_draft(tab, "Draft 3")
  tab.click("Rename or delete drafts")
  expect draft_names(tab) == ["Tide"] and tab.is_disabled("Delete Tide")
}

test "a draft comes back to its own page, though another is open" {
  tab = open_three_drafts()
  delete_draft(tab, "Tide")
  start_page(tab, "one")
  tab.click("Bring it back")
  expect draft_names(tab) == ["Draft 1"]
    and entries(tab) == [
      "Nothing kept yet Herman Melville, Moby-Dick 3 drafts, at “Draft 3”",
      "Nothing kept yet one (open)",
    ]
}

test "a draft whose page is gone comes back as a page of its own" {
  tab = open_page("one two")
  keep_phrase(tab, "two")
  rename_draft(tab, "Draft 1", "Tide")
  tab.click("Close")
  tab.click("Blank draft")
  delete_draft(tab, "Tide")
  tab.click("My pages")
  tab.click("Delete one two")
  tab.click(css(".toast:last-child button", text: "Bring it back"))
  expect tab.texts(css(".entry")) == ["two one two “Tide”"]
}

fn foot_of(tab: BrowserTab, selector: Str) -> F64 {
  box = tab.bounding_box(css(selector))
  box.y + box.height
}

test "on a phone, the offer to bring a draft back covers neither the dialog nor the panels" {
  tab = open_phone()
  start_page(tab, "one two")
  tab.tap("Blank draft")
  tab.tap("Rename or delete drafts")
  tab.tap("Delete Draft 1")
  wait(1s)
  expect tab.has_text(css(".toast"), "Bring it back")
  expect tab.bounding_box(css(".toast")).y >= foot_of(tab, "dialog")
  expect 0.0 <= 800.0 - foot_of(tab, ".toast") <= 24.0
  tab.tap("Close")
  wait(1s)
  expect 0.0 <= tab.bounding_box(css(".dock")).y - foot_of(tab, ".toast") <= 16.0
}
