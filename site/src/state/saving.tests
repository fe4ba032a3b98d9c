// Storage that's damaged or full, with one tab open. The tests of two tabs are in two_tabs/.
import test_tabs { open_tab }

import ../helpers {
  begun, dab, entries, keep_phrase, morning, open_draft, open_page, open_stored, page_shown,
  poem_shown, rejoin_except, shelf_of_passage, verses,
}

with test_tabs

test "the page opens even if what was saved is damaged" {
  tab = open_stored(each("\{oops", shelf_of_passage("")))
  expect poem_shown(tab) == begun
}

test "work goes on when the browser's storage is full" {
  tab = open_tab("/")
  tab.set_storage_full(true)
  dab(tab, 7, 24)
  dab(tab, 20, 22)
  expect poem_shown(tab) == "{begun} soul ocean"
  expect tab.screen().contains("saved")
}

test "drafts that couldn't be saved are all still there, and are saved once there's room" {
  tab = open_page("one two")
  tab.set_storage_full(true)
  dab(tab, 0, 0)
  tab.click("Blank draft")
  dab(tab, 0, 4)
  expect verses(tab) == ["one", "two"]
  tab.set_storage_full(false)
  open_draft(tab, "Draft 1")
  tab.reload()
  expect verses(tab) == ["one", "two"]
}

test "a rejoining that couldn't be saved is still there, and is saved once there's room" {
  tab = open_page(morning)
  tab.set_storage_full(true)
  rejoin_except(tab, [])
  keep_phrase(tab, "water")
  tab.set_storage_full(false)
  tab.click("Blank draft")
  tab.reload()
  expect verses(tab) == ["water", ""] and entries(tab).size == 1
  expect page_shown(tab).ends_with("the water.")
}
