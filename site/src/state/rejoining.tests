import test_tabs { css }

import ../helpers {
  compare_with, dab, delete_draft, entries, keep_phrase, letters, morning, open_draft, open_page,
  page_shown, rejoin_except, verse_shown, verses,
}

with test_tabs

test "the steps from before rejoining can be undone and redone in each draft, and no hyphen comes back" {
  tab = open_page(morning)
  for word in ["light", "lay", "on"] { keep_phrase(tab, word) }
  tab.click("Undo")
  tab.click("Blank draft")
  for word in ["morning", "known"] { keep_phrase(tab, word) }
  rejoin_except(tab, ["water"])
  tab.click("Undo")
  expect verse_shown(tab) == "morning"
  rejoin_except(tab, [])
  tab.click("Redo")
  expect verse_shown(tab) == "morning known"
  open_draft(tab, "Draft 1")
  tab.click("Redo")
  expect verse_shown(tab) == "light lay on"
  for _ in 0..2 { tab.click("Undo") }
  tab.reload()
  expect verses(tab) == ["light", "morning known"]
  expect page_shown(tab) == "It was a beautiful morning, and the wellknown light lay on the water."
}

test "comparing goes on, and the brush and the list of words stay where she was working" {
  tab = open_page("a-\nb-\nc-\nd e f g h i")
  keep_phrase(tab, "i")
  tab.click("Blank draft")
  compare_with(tab, "Draft 1")
  dab(tab, 0, 15)
  tab.click("Look earlier")
  dab(tab, 0, 11)
  expect verse_shown(tab) == "e g" and tab.texts(css(".word")) == ["f"]
  rejoin_except(tab, [])
  expect letters(tab, "outlined") == "i" and tab.texts(css(".word")) == ["f"]
  tab.press_in(css("#page"), "space")
  tab.press("space")
  expect verse_shown(tab) == "g"
}

test "a deleted draft whose poem the rejoining would have changed becomes a page of its own" {
  tab = open_page("wa-\nter is")
  for part in ["wa", "ter"] { keep_phrase(tab, part) }
  tab.click("Blank draft")
  delete_draft(tab, "Draft 1")
  rejoin_except(tab, [])
  tab.click("Bring it back")
  expect entries(tab) == ["wa ter wa- ter is", "Nothing kept yet water is (open) “Draft 2”"]
}
