// Two tabs that each hear of what the other saves.
import test_tabs { BrowserTab, css, open_tab, wait }

import ../../helpers {
  begun, compare_with, dab, dab_night, delete_draft, draft_names, draft_open, entries, letters,
  open_draft, open_page, open_stored, poem_shown, rename_draft, shelf_of, slide_width, start_night,
  start_page, verse_shown, verses,
}
import ../../rules/draft { Draft }
import ../../rules/drafts { Drafts }
import ../../rules/saved_page { SavedPage }

with test_tabs

test "two tabs on one page take turns, and Undo can't take back the other's work" {
  (first, second) = (open_tab("/"), open_tab("/"))
  dab(first, 7, 24)
  wait(1s)
  dab(second, 20, 22)
  wait(1s)
  expect poem_shown(first) == "{begun} soul ocean" and poem_shown(second) == poem_shown(first)
  expect first.is_disabled("Undo") and second.is_enabled("Undo")
}

test "two tabs on different pages don't disturb each other" {
  (first, second) = (open_tab("/"), open_tab("/"))
  start_page(first, "one")
  start_page(second, "two")
  dab(first, 0, 0)
  dab(second, 0, 0)
  wait(1s)
  expect poem_shown(first) == "one" and first.is_enabled("Undo")
  first.click("My pages")
  expect first.texts(css(".verse")) == ["two", "one"]
}

test "bringing a page back doesn't wipe what another tab has done to it since" {
  first = open_page("one two")
  dab(first, 0, 0)
  second = open_tab("/")
  first.click("My pages")
  first.click("Delete one two")
  dab(second, 0, 4)
  wait(1s)
  first.click("Bring it back")
  wait(1s)
  expect poem_shown(second) == "one two" and second.is_enabled("Undo")
  expect first.texts(css(".verse")) == ["one", "one two"]
  expect first.is_visible("That page had been changed meanwhile, so both versions are in My pages.")
}

test "two tabs work on different drafts of one page, and each keeps its own undo" {
  first = open_tab("/")
  start_night(first)
  first.click("Blank draft")
  second = open_tab("/")
  open_draft(first, "Draft 1")
  dab_night(first, ["night"])
  wait(1s)
  dab_night(second, ["sea"])
  wait(1s)
  dab_night(first, ["long"])
  wait(1s)
  expect (draft_open(first), verse_shown(first)) == ("Draft 1", "night long")
  expect (draft_open(second), verse_shown(second)) == ("Draft 2", "sea")
  expect entries(second) == ["night long The night is long. We sat (open) 2 drafts, at “Draft 1”"]
  first.click("Undo")
  first.click("Undo")
  wait(1s)
  expect letters(first, "kept") == "" and verse_shown(second) == "sea" and second.is_enabled("Undo")
  first.reload()
  expect verses(first) == ["", "sea"]
}

test "a draft that another tab has changed can't be undone, though it wasn't open at the time" {
  first = open_tab("/")
  start_night(first)
  dab_night(first, ["night"])
  second = open_tab("/")
  first.click("Blank draft")
  dab_night(first, ["sea"])
  wait(1s)
  dab_night(second, ["long"])
  slide_width(second, 30)
  wait(1s)
  expect first.is_enabled("Undo")
  open_draft(first, "Draft 1")
  expect verse_shown(first) == "night long" and first.is_disabled("Undo")
}

test "a tab whose open draft is deleted in another says so, and opens the one before it" {
  first = open_tab("/")
  first.click("Blank draft")
  first.click("Blank draft")
  second = open_tab("/")
  open_draft(first, "Draft 1")
  delete_draft(first, "Draft 3")
  wait(1s)
  expect draft_open(second) == "Draft 2"
    and second.is_visible("“Draft 3” was deleted in another tab.")
  first.click("Bring it back")
  wait(1s)
  expect draft_open(first) == "Draft 1" and draft_open(second) == "Draft 2"
  expect draft_names(second) == ["Draft 1", "Draft 2", "Draft 3"]
}

test "comparing outlasts other changes, and follows what another tab does to that draft" {
  first = open_page("one two")
  first.click("Blank draft")
  first.click("Blank draft")
  compare_with(first, "Draft 1")
  expect first.is_visible("Nothing is kept in that draft.")
  delete_draft(first, "Draft 2")
  second = open_tab("/")
  open_draft(second, "Draft 1")
  dab(second, 0, 4)
  rename_draft(second, "Draft 1", "Tide")
  wait(1s)
  expect first.texts(css(".draft-name, .line")) == ["Draft 3", "Tide", "two"]
}

type Deed = keep_word | change_gap | undo | copy_draft | open_first | take_line | delete | resize
data Turn { is_second_tab: Bool, deed: Deed }
type Turns = List<Turn> where it.size <= 5

fn perform(tab: BrowserTab, deed: Deed) {
  names = draft_names(tab)
  match deed {
    :keep_word => tab.press_in(css(".words li:first-child button"), "enter")
    :change_gap => if tab.count(css(".gap")) > 0 {
      tab.press_in(css(".fragment:first-child .gap"), "enter")
    }
    :undo => tab.press_in("Open draft", "ctrl+z")
    :copy_draft => tab.press_in("Copy this draft", "enter")
    :open_first => open_draft(tab, names[0])
    :take_line => if names.first_where(name => name != draft_open(tab)) is some(other) {
      compare_with(tab, other)
      tab.press_in(css(".lines li:first-child button"), "enter")
    }
    :delete => if names.size > 1 { delete_draft(tab, names[0]) }
    :resize => slide_width(tab, 20)
  }
}

test "whatever two tabs do, each draft stays as it was last left, and comes back so" (
  turns: Turns,
) {
  set_time_limit(120s)
  var made = Drafts(marks: "k.k")
  made.add(Draft { id: 0, name: "", marks: ".k" })
  saved = SavedPage {
    id: "a",
    source: "",
    text: "a b c d e f g h i j k l",
    width: 40,
    drafts: made,
  }

  first = open_stored(shelf_of([saved]))
  second = open_tab("/")
  open_draft(first, "Draft 1")
  var left = Map.of([("Draft 1", "a c"), ("Draft 2", "b")], pair => (Text(pair.0), Text(pair.1)))
  for turn in turns {
    (tab, other) = if turn.is_second_tab { (second, first) } else { (first, second) }
    (was_open, other_open) = (draft_open(tab), draft_open(other))
    perform(tab, turn.deed)
    wait(1s)
    if turn.deed is :copy_draft { left[draft_open(tab)] = copy left[was_open] }
    if turn.deed is :keep_word | :change_gap | :undo | :take_line {
      left[was_open] = verse_shown(tab)
    }

    for each_tab in [first, second] { expect verse_shown(each_tab) == left[draft_open(each_tab)] }
    expect draft_open(other) == other_open or not draft_names(tab).has(other_open)
  }

  first.reload()
  expect entries(first).size == 1 and verses(first) == draft_names(first).map(name => left[name])
}
