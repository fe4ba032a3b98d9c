// A tab that saves before it has heard of another's save.
import test_tabs { css }

import ../../helpers {
  dab, delete_draft, draft_open, entries, miss_marks, miss_save, open_draft, open_page, poem_shown,
  start_page, stored_text, verses,
}

with test_tabs

test "a tab that missed another's save doesn't save over it" {
  tab = open_page("one two")
  miss_marks(tab, "Draft 1", "kkk...")
  dab(tab, 0, 4)
  expect poem_shown(tab) == "two"
  tab.reload()
  tab.click("My pages")
  expect tab.texts(css(".verse")) == ["two", "one"]
}

test "a tab that missed a save of some other page goes on with its own, and can still undo" {
  tab = open_page("old")
  start_page(tab, "one two")
  miss_save(tab, `"old"`, `"new"`)
  dab(tab, 0, 4)
  expect poem_shown(tab) == "two" and tab.is_enabled("Undo")
  tab.click("My pages")
  expect tab.texts(css(".entry")) == ["two one two (open)", "Nothing kept yet new"]
}

test "a tab that missed a save of another draft saves beside it, in the one page" {
  tab = open_page("one two")
  tab.click("Blank draft")
  miss_marks(tab, "Draft 1", "kkk...")
  dab(tab, 0, 4)
  expect draft_open(tab) == "Draft 2" and tab.is_enabled("Undo")
  expect entries(tab).size == 1 and verses(tab) == ["one", "two"]
}

test "a tab that missed a save of its own draft keeps both versions" {
  tab = open_page("one two")
  tab.click("Blank draft")
  miss_marks(tab, "Draft 2", "kkk...")
  dab(tab, 0, 4)
  expect tab.is_visible("That page had been changed meanwhile, so both versions are in My pages.")
  expect entries(tab)
    == ["two one two (open) 2 drafts, at “Draft 2”", "one one two 2 drafts, at “Draft 2”"]
}

test "switching or adding a draft doesn't undo a save that was missed" {
  tab = open_page("one two")
  tab.click("Blank draft")
  miss_marks(tab, each("Draft 1", "Draft 2"), "kkk...")
  if each(true, false) { open_draft(tab, "Draft 1") } else { tab.click("Blank draft") }
  expect entries(tab).size == 1 and verses(tab).join("") == "one"
}

test "marks on a draft whose deletion was missed are kept, and don't land in another draft" {
  tab = open_page("one two")
  before = stored_text(tab)
  tab.click("Blank draft")
  miss_save(tab, stored_text(tab), before)
  dab(tab, 0, 4)
  expect entries(tab) == ["two one two (open) 2 drafts, at “Draft 2”", "Nothing kept yet one two"]
}

test "a deleted draft comes back with a save that this tab had missed" {
  tab = open_page("one two")
  tab.click("Blank draft")
  miss_marks(tab, "Draft 2", "kkk...")
  delete_draft(tab, "Draft 2")
  expect not tab.is_visible("“Draft 2” was deleted in another tab.")
  tab.click("Bring it back")
  expect verses(tab) == ["", "one"]
}
