// Words that are rejoined while another tab is at work on the page.
import test_tabs { BrowserTab, css, open_tab, wait }

import ../../helpers {
  ask_to_rejoin, delete_draft, draft_open, entries, keep_phrase, miss_marks, miss_save, morning,
  open_draft, open_page, page_shown, rejoin_except, verse_shown, verses,
}

with test_tabs

test "another tab follows in its own draft, with its own undo" {
  first = open_page(morning)
  first.click("Blank draft")
  second = open_tab("/")
  open_draft(first, "Draft 1")
  keep_phrase(second, "light")
  wait(1s)
  rejoin_except(first, [])
  wait(1s)
  expect page_shown(second) == page_shown(first) and draft_open(second) == "Draft 2"
  keep_phrase(second, "water")
  wait(1s)
  expect verse_shown(second) == "light water" and verse_shown(first) == ""
  for _ in 0..2 { second.click("Undo") }
  expect verse_shown(second) == "" and entries(second).size == 1
}

test "her ticks stay with their words when another tab rejoins one as she's choosing" {
  first = open_page(morning)
  second = open_tab("/")
  ask_to_rejoin(first)
  first.click("wellknown")
  rejoin_except(second, ["wellknown", "water"])
  wait(1s)
  expect first.texts(css("dialog li")) == ["wellknown", "water"]
  expect not first.is_checked("wellknown") and first.is_checked("water")
  if each(true, false) {
    first.click("Rejoin")
  } else {
    rejoin_except(second, ["wellknown"])
    wait(1s)
    expect first.is_disabled("Rejoin")
  }

  expect page_shown(first)
    == "It was a beautiful morning, and the well- known light lay on the water."
}

test "rejoining carries the marks of a save that this tab had missed" {
  tab = open_page("wa-\nter is")
  tab.click("Blank draft")
  name = each("Draft 1", "Draft 2")
  miss_marks(tab, name, "......kk")
  rejoin_except(tab, [])
  expect page_shown(tab) == "water is" and entries(tab).size == 1
  expect verses(tab) == if name == "Draft 1" { ["is", ""] } else { ["", "is"] }
}

test "if a save that was missed has a poem that would change, she's asked again" {
  tab = open_page("wa-\nter is")
  ask_to_rejoin(tab)
  miss_marks(tab, "Draft 1", "kk.kkk")
  tab.click("Rejoin")
  expect page_shown(tab) == "wa- ter is" and verse_shown(tab) == "wa ter"
  expect tab.texts(css("dialog li small")) == ["Changes “Draft 1”"]
  expect tab.is_visible("Another tab has changed a poem, so look over the list again.")
  wait(1s)
  tab.click("Rejoin")
  expect page_shown(tab) == "water is" and verse_shown(tab) == "water"
}

test "a tab that missed a rejoining keeps both versions, each with its marks on its own letters" {
  tab = open_page("wa-\nter is")
  miss_save(tab, `wa-\nter`, "water")
  keep_phrase(tab, "is")
  expect entries(tab) == ["is wa- ter is (open)", "Nothing kept yet water is"]
}

// It has deleted Draft 1, whose poem is "is / it".
fn open_after_deleting() -> BrowserTab {
  tab = open_page("wa-\nter is it")
  keep_phrase(tab, "is it")
  tab.click("Gap after is: space")
  tab.click("Blank draft")
  delete_draft(tab, "Draft 1")
  tab
}

test "a draft that was deleted before rejoining comes back to its place, with its marks on their letters" {
  tab = open_after_deleting()
  match each("here", "in another tab", "unheard") {
    "here" => rejoin_except(tab, [])
    "in another tab" => rejoin_except(open_tab("/"), [])
    else => miss_save(tab, `wa-\nter`, "water")
  }

  wait(1s)
  tab.click("Bring it back")
  expect verses(tab) == ["is / it", ""] and page_shown(tab) == "water is it"
  expect entries(tab).size == 1
}

test "a deleted draft whose page was rejoined and has gone becomes a page of its own" {
  tab = open_after_deleting()
  other = open_tab("/")
  rejoin_except(other, [])
  other.click("My pages")
  other.click("Delete water is it")
  wait(1s)
  tab.click("Bring it back")
  expect entries(tab) == ["is / it wa- ter is it"]
}

test "a draft that's deleted by a tab that missed a rejoining comes back to that tab's version" {
  tab = open_page("wa-\nter is")
  tab.click("Blank draft")
  miss_save(tab, `wa-\nter`, "water")
  delete_draft(tab, "Draft 1")
  tab.click("Bring it back")
  expect verses(tab) == ["", ""] and entries(tab).size == 2
}
