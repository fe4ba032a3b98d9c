import json
import test_tabs { BrowserTab, css, open_blank_tab, open_tab, wait }

import ../helpers { entries, verse_shown }
import ../rules/drafts { Drafts }
import ../rules/shelf { SavedPage, Shelf }

with test_tabs

// Each page is given as its source and its text, and the first is open.
fn open_pages(pages: [(Str, Str)]) -> BrowserTab {
  saved = pages.map(((source, text)) => {
    SavedPage { id: source, source, text, width: 40, drafts: Drafts() }
  })

  tab = open_blank_tab()
  tab.store(:local, "shelf", json.encode(Shelf { pages: saved }))
  tab.visit("/")
  tab
}

fn keep(tab: BrowserTab, phrase: Str) {
  tab.paste("Phrase to find", phrase)
  tab.press("enter")
}

fn delete_page(tab: BrowserTab, title: Str) {
  tab.click("My pages")
  tab.click("Delete {title}")
  tab.press("escape")
}

const failure_notice = "Your changes couldn't be saved on this device."

// It has kept "one", and failed to save that.
fn open_after_failing() -> BrowserTab {
  (alpha, beta) = ("alpha ".repeat(200), "beta ".repeat(200))
  tab = open_pages([("Count", "one two three"), ("Alpha", alpha), ("Beta", beta)])
  tab.set_storage_full(true)
  keep(tab, "one")
  expect tab.screen().contains(failure_notice)
  tab.set_storage_full(false)
  tab
}

test "once there's room a failed save is made good, though another tab has saved meanwhile" {
  first = open_after_failing()
  second = open_tab("/")
  delete_page(second, "Alpha")
  wait(1s)
  second.close()
  delete_page(first, "Beta")
  keep(first, "two")
  expect not first.screen().contains(failure_notice)
  first.reload()
  expect first.browser_messages().is_empty() and verse_shown(first) == "one two"
  expect entries(first) == ["one two Count (open)"]
}

test "if the other tab marked the same draft meanwhile, both versions stay" {
  first = open_after_failing()
  second = open_tab("/")
  delete_page(second, "Alpha")
  wait(1s)
  keep(second, "three")
  wait(1s)
  second.close()
  delete_page(first, "Beta")
  expect first.is_visible("That page had been changed meanwhile, so both versions are in My pages.")
  keep(first, "two")
  first.reload()
  expect first.browser_messages().is_empty()
  expect entries(first) == ["one two Count (open)", "three Count"]
}
