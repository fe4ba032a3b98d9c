import test_tabs { open_blank_tab, open_tab, wait }

import ../helpers { dab, letters, poem_shown, slide_width }

with test_tabs

const begun = "Call me the watery part of November"

test "marks, gaps and the width are all there after a reload" {
  tab = open_tab("/")
  tab.type("Phrase to find", "swordship")
  tab.press("enter")
  slide_width(tab, 30)
  erased = letters(tab, "erased")
  tab.reload()
  expect poem_shown(tab) == "{begun} swordship" and letters(tab, "erased") == erased
  tab.click("Page")
  expect tab.value("Page width") == "30"
}

test "an undo is saved too" {
  tab = open_tab("/")
  dab(tab, 7, 24)
  tab.click("Undo")
  tab.reload()
  expect poem_shown(tab) == begun
}

test "two tabs on one page take turns, and Undo can't take back the other's work" {
  (first, second) = (open_tab("/"), open_tab("/"))
  dab(first, 7, 24)
  wait(1s)
  dab(second, 20, 22)
  wait(1s)
  expect poem_shown(first) == "{begun} soul ocean" and poem_shown(second) == poem_shown(first)
  expect first.is_disabled("Undo") and second.is_enabled("Undo")
}

test "the page opens even if what was saved is damaged" {
  tab = open_blank_tab()
  tab.store(
    :local,
    "shelf",
    each("\{oops", `{"pages":[{"id":"a","source":"","text":"","width":40}]}`),
  )
  tab.visit("/")
  expect poem_shown(tab) == begun
}

test "work goes on when the browser's storage is full" {
  tab = open_tab("/")
  tab.set_storage_full(true)
  dab(tab, 7, 24)
  dab(tab, 20, 22)
  expect poem_shown(tab) == "{begun} soul ocean"
  expect tab.screen().contains("saved")
}
