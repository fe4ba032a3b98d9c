import test_tabs { BrowserTab, css, open_tab, role }

import ../helpers { draft_names, draft_open, rename_draft }

with test_tabs

fn open_three_drafts() -> BrowserTab {
  tab = open_tab("/")
  tab.click("Blank draft")
  tab.click("Blank draft")
  rename_draft(tab, "Draft 2", " Tide ")
  tab.click("Close")
  tab
}

test "a new name is trimmed and saved, and the old one is free for the next draft" {
  tab = open_three_drafts()
  tab.reload()
  expect draft_names(tab) == ["Draft 1", "Tide", "Draft 3"] and draft_open(tab) == "Draft 3"
  tab.click("Blank draft")
  expect draft_names(tab) == ["Draft 1", "Tide", "Draft 3", "Draft 2"]
}

test "a name that's taken, blank or too long is refused, with the reason" {
  (name, reason) = each(
    ("tide", "Another draft has that name."),
    ("   ", "A draft needs a name."),
    ("x".repeat(41), "That’s too long. A name has at most 40 characters."),
  )

  tab = open_three_drafts()
  rename_draft(tab, "Draft 3", name)
  expect tab.texts(css("dialog form [role=alert]")) == [reason]
  tab.click("Cancel")
  expect tab.is_focused("Rename Draft 3") and draft_names(tab) == ["Draft 1", "Tide", "Draft 3"]
}

test "the list has each draft's own poem, and renaming leaves undo alone" {
  tab = open_tab("/")
  tab.click("Blank draft")
  tab.type("Phrase to find", "sea")
  tab.press("enter")
  tab.click("Blank draft")
  tab.type("Open draft", "Draft 2")
  rename_draft(tab, "Draft 2", "Tide")
  expect tab.texts(css(".about")) == [
    "Draft 1 Call me / the watery part of / November",
    "Tide (open) sea",
    "Draft 3 Nothing kept yet",
  ]
  tab.click("Close")
  expect tab.is_enabled("Undo")
}
