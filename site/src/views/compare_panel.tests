import test_tabs { BrowserTab, css, open_tab, wait }

import ../helpers {
  compare_with, dab, dab_night, delete_draft, letters, open_draft, rename_draft, start_night,
  start_page, verse_shown,
}

with test_tabs

// Draft 1 is "night long / there / cold sea, note", and a blank Draft 2 is open.
fn open_beside_first_draft() -> BrowserTab {
  tab = open_tab("/")
  start_night(tab)
  dab_night(tab, ["night", "long", "there", "cold", "sea", ","])
  tab.click("Letter")
  dab_night(tab, ["nothing", "othing", "thing", "e home"])
  tab.click("Word")
  tab.click("Gap after there: space")
  tab.click("Gap after not: space")
  tab.click("Gap after not: new line")
  expect verse_shown(tab) == "night long / there / cold sea, note"
  tab.click("Blank draft")
  tab
}

fn is_comparing(tab: BrowserTab) -> Bool {
  tab.count(css(".outlines rect, .outlined, .lines, .draft-name")) > 0
}

test "both poems show by name, and the other's letters are outlined even where they're erased" {
  tab = open_beside_first_draft()
  dab_night(tab, ["We"])
  tab.click("Erase")
  dab_night(tab, ["night"])
  saved = tab.stored(:local, "shelf")
  compare_with(tab, "Draft 1")
  expect tab.texts(css(".draft-name")) == ["Draft 2", "Draft 1"] and verse_shown(tab) == "We"
  expect tab.texts(css(".line")) == ["night long", "there", "cold sea, note"]
  expect letters(tab, "outlined") == "nightlongtherecoldsea,note"
  expect letters(tab, "erased") == "night" and letters(tab, "lit") == ""
  outline = css(".outlines rect:first-child")
  expect ["x", "y", "width"].map(name => tab.attribute(outline, name) else "") == ["87", "42", "62"]
  expect tab.count(css(".outlines rect")) == 7 and tab.stored(:local, "shelf") == saved
}

test "comparing shows in no export" {
  tab = open_beside_first_draft()
  dab_night(tab, ["is"])
  for _ in 0..2 {
    tab.click("Export")
    for kind in ["SVG", "PNG", "text"] {
      tab.click("Save {kind}")
      wait(2s)
    }

    tab.click("Close")
    compare_with(tab, "Draft 1")
  }

  files = tab.downloads().map(file => file.body)
  expect files.size == 6 and files[..3] == files[3..]
}

type Ending = stop | pick_nothing | open_other | add_draft | open_page | delete_other | delete_open

test "comparing ends when it's stopped, or either draft is left or deleted, and stays ended" {
  tab = open_tab("/")
  tab.click("Blank draft")
  tab.click("Blank draft")
  compare_with(tab, "Draft 1")
  expect is_comparing(tab)
  match each(Ending.all) {
    :stop => tab.click("Stop comparing")
    :pick_nothing => compare_with(tab, "No other draft")
    :open_other => open_draft(tab, "Draft 2")
    :add_draft => tab.click("Copy this draft")
    :open_page => {
      start_page(tab, "one")
      tab.click("My pages")
      tab.click(css(".entry", showing: "Melville"))
    }
    :delete_other => delete_draft(tab, "Draft 1")
    :delete_open => delete_draft(tab, "Draft 3")
  }

  expect not is_comparing(tab)
  if tab.is_visible("Bring it back") { tab.click("Bring it back") }
  open_draft(tab, "Draft 3")
  expect not is_comparing(tab)
}

test "comparing outlasts other changes, and follows what another tab does to that draft" {
  first = open_tab("/")
  start_page(first, "one two")
  first.click("Blank draft")
  first.click("Blank draft")
  compare_with(first, "Draft 1")
  expect first.is_visible("Nothing is kept in that draft.")
  delete_draft(first, "Draft 2")
  second = open_tab("/")
  open_draft(second, "Draft 1")
  dab(second, 0, 4)
  rename_draft(second, "Draft 1", "Tide")
  wait(1s)
  expect first.texts(css(".draft-name, .line")) == ["Draft 3", "Tide", "two"]
}
