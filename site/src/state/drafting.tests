import test_tabs { BrowserTab, css, open_tab, wait }

import ../helpers {
  compare_with, dab, dab_night, delete_draft, delete_page, draft_names, draft_open, entries,
  letters, miss_marks, miss_save, night, open_draft, open_page, open_stored, point, rename_draft,
  shelf_of, slide_width, start_night, start_page, stored_text, verse_shown, verses,
}
import ../rules/drafts { Drafts }
import ../rules/shelf { SavedPage }

with test_tabs

test "a page from before there were drafts can be copied, and both drafts come back at a new width" {
  marks = "...kkkkk......................kkkkkkk....................."
  tab = open_stored(
    `{"pages":[{"id":"a","source":"Log","text":"`
      + night
      + `","width":90,"marks":"`
      + marks
      + `","seams":[]}]}`
  )
  expect draft_names(tab) == ["Draft 1"] and verse_shown(tab) == "night / cold sea"
  tab.click("Copy this draft")
  dab_night(tab, ["home"])
  tab.click("Erase")
  dab_night(tab, ["cold"])
  expect draft_open(tab) == "Draft 2" and verse_shown(tab) == "night / sea home"
  open_draft(tab, "Draft 1")
  expect verse_shown(tab) == "night / cold sea" and letters(tab, "erased") == ""
  tab.click("Export")
  tab.click("Save text")
  expect tab.downloads().map(file => file.text()) == ["night\ncold sea"]
  tab.click("Close")
  slide_width(tab, 20)
  tab.reload()
  expect entries(tab) == ["night / cold sea Log (open) 2 drafts, at “Draft 1”"]
  expect draft_open(tab) == "Draft 1" and verse_shown(tab) == "night / cold sea"
  expect tab.attribute(css("#page"), "viewBox")?.starts_with("0 0 320 ") == true
  open_draft(tab, "Draft 2")
  expect verse_shown(tab) == "night / sea home" and letters(tab, "erased") == "cold"
  expect tab.attribute(css("#page"), "viewBox")?.starts_with("0 0 320 ") == true
}

test "each draft has its own undo and redo, which outlast switching" {
  tab = open_tab("/")
  start_night(tab)
  dab_night(tab, ["night"])
  tab.click("Erase")
  dab_night(tab, ["sea"])
  tab.click("Blank draft")
  expect tab.is_disabled("Undo")
  tab.type("Phrase to find", "sea")
  expect letters(tab, "lit") == "sea"
    and tab.has_text(css(".way[aria-pressed=true]"), "whole words")
  tab.press("enter")
  open_draft(tab, "Draft 1")
  tab.click("Undo")
  tab.click("Undo")
  expect letters(tab, "kept") == "" and letters(tab, "erased") == "" and tab.is_disabled("Undo")
  open_draft(tab, "Draft 2")
  expect verse_shown(tab) == "sea" and tab.is_disabled("Redo")
  open_draft(tab, "Draft 1")
  tab.click("Redo")
  expect verse_shown(tab) == "night" and letters(tab, "erased") == ""
}

test "a copy has its original's gaps, and nothing to undo" {
  tab = open_tab("/")
  tab.click("Gap after watery: space")
  tab.click("Copy this draft")
  expect verse_shown(tab) == "Call me / the watery / part of / November" and tab.is_disabled("Undo")
  tab.click("Gap after watery: new line")
  open_draft(tab, "Draft 1")
  expect verse_shown(tab) == "Call me / the watery / part of / November"
}

test "a page reopens at the draft that was last open, without another page's undo" {
  tab = open_tab("/")
  tab.click("Gap after watery: space")
  tab.click("Blank draft")
  start_page(tab, "one")
  expect draft_names(tab) == ["Draft 1"]
  tab.click("My pages")
  tab.click(css(".entry", showing: "Melville"))
  expect draft_open(tab) == "Draft 2"
  open_draft(tab, "Draft 1")
  expect tab.is_disabled("Undo")
}

test "the first page comes back at its last draft, in place of the fresh one that stood in for it" {
  tab = open_tab("/")
  tab.click("Blank draft")
  delete_page(tab, "Herman Melville, Moby-Dick")
  expect draft_names(tab) == ["Draft 1"]
  tab.click("Bring it back")
  expect draft_open(tab) == "Draft 2" and entries(tab).size == 1
}

test "the keyboard can switch drafts and then undo, and a stroke that's under way lands in neither" {
  tab = open_page("one two")
  tab.press_in(css("#page"), "right")
  tab.press("space")
  tab.click("Blank draft")
  point(tab, 0, 4)
  tab.pointer_down()
  tab.press_in("Open draft", "up")
  tab.pointer_up()
  expect draft_open(tab) == "Draft 1" and verse_shown(tab) == "one"
  tab.press_in("Open draft", "ctrl+z")
  expect verse_shown(tab) == ""
  tab.press_in("Open draft", "down")
  expect draft_open(tab) == "Draft 2" and verse_shown(tab) == ""
}

test "a shortcut works from a list of drafts, and doesn't pick the draft that begins with its key" {
  tab = open_tab("/")
  tab.click("Blank draft")
  rename_draft(tab, "Draft 1", "Ending")
  tab.click("Close")
  tab.press_in(each("Open draft", "Draft to compare with"), "e")
  expect tab.texts(css(".toolbar [aria-pressed=true]")) == ["Erase", "Word"]
  expect draft_open(tab) == "Draft 2" and letters(tab, "outlined") == ""
}

test "two tabs work on different drafts of one page, and each keeps its own undo" {
  first = open_tab("/")
  start_night(first)
  first.click("Blank draft")
  second = open_tab("/")
  open_draft(first, "Draft 1")
  dab_night(first, ["night"])
  wait(1s)
  dab_night(second, ["sea"])
  wait(1s)
  dab_night(first, ["long"])
  wait(1s)
  expect (draft_open(first), verse_shown(first)) == ("Draft 1", "night long")
  expect (draft_open(second), verse_shown(second)) == ("Draft 2", "sea")
  expect entries(second) == ["night long The night is long. We sat (open) 2 drafts, at “Draft 1”"]
  first.click("Undo")
  first.click("Undo")
  wait(1s)
  expect letters(first, "kept") == "" and verse_shown(second) == "sea" and second.is_enabled("Undo")
  first.reload()
  expect verses(first) == ["", "sea"]
}

test "a draft that another tab has changed can't be undone, though it wasn't open at the time" {
  first = open_tab("/")
  start_night(first)
  dab_night(first, ["night"])
  second = open_tab("/")
  first.click("Blank draft")
  dab_night(first, ["sea"])
  wait(1s)
  dab_night(second, ["long"])
  slide_width(second, 30)
  wait(1s)
  expect first.is_enabled("Undo")
  open_draft(first, "Draft 1")
  expect verse_shown(first) == "night long" and first.is_disabled("Undo")
}

test "a tab that missed a save of another draft saves beside it, in the one page" {
  tab = open_page("one two")
  tab.click("Blank draft")
  miss_marks(tab, "Draft 1", "kkk...")
  dab(tab, 0, 4)
  expect draft_open(tab) == "Draft 2" and tab.is_enabled("Undo")
  expect entries(tab).size == 1 and verses(tab) == ["one", "two"]
}

test "a tab that missed a save of its own draft keeps both versions" {
  tab = open_page("one two")
  tab.click("Blank draft")
  miss_marks(tab, "Draft 2", "kkk...")
  dab(tab, 0, 4)
  expect tab.is_visible("That page had been changed meanwhile, so both versions are in My pages.")
  expect entries(tab)
    == ["two one two (open) 2 drafts, at “Draft 2”", "one one two 2 drafts, at “Draft 2”"]
}

test "switching or adding a draft doesn't undo a save that was missed" {
  tab = open_page("one two")
  tab.click("Blank draft")
  miss_marks(tab, each("Draft 1", "Draft 2"), "kkk...")
  if each(true, false) { open_draft(tab, "Draft 1") } else { tab.click("Blank draft") }
  expect entries(tab).size == 1 and verses(tab).join("") == "one"
}

test "a tab whose open draft is deleted in another says so, and opens the one before it" {
  first = open_tab("/")
  first.click("Blank draft")
  first.click("Blank draft")
  second = open_tab("/")
  open_draft(first, "Draft 1")
  delete_draft(first, "Draft 3")
  wait(1s)
  expect draft_open(second) == "Draft 2"
    and second.is_visible("“Draft 3” was deleted in another tab.")
  first.click("Bring it back")
  wait(1s)
  expect draft_open(first) == "Draft 1" and draft_open(second) == "Draft 2"
  expect draft_names(second) == ["Draft 1", "Draft 2", "Draft 3"]
}

test "marks on a draft whose deletion was missed are kept, and don't land in another draft" {
  tab = open_page("one two")
  before = stored_text(tab)
  tab.click("Blank draft")
  miss_save(tab, stored_text(tab), before)
  dab(tab, 0, 4)
  expect entries(tab) == ["two one two (open) 2 drafts, at “Draft 2”", "Nothing kept yet one two"]
}

test "a deleted draft comes back with a save that this tab had missed" {
  tab = open_page("one two")
  tab.click("Blank draft")
  miss_marks(tab, "Draft 2", "kkk...")
  delete_draft(tab, "Draft 2")
  expect not tab.is_visible("“Draft 2” was deleted in another tab.")
  tab.click("Bring it back")
  expect verses(tab) == ["", "one"]
}

test "drafts that couldn't be saved are all still there, and are saved once there's room" {
  tab = open_page("one two")
  tab.set_storage_full(true)
  dab(tab, 0, 0)
  tab.click("Blank draft")
  dab(tab, 0, 4)
  expect verses(tab) == ["one", "two"]
  tab.set_storage_full(false)
  open_draft(tab, "Draft 1")
  tab.reload()
  expect verses(tab) == ["one", "two"]
}

test "a thirteenth draft is refused, with the reason" {
  tab = open_tab("/")
  for _ in 0..11 { tab.click("Blank draft") }
  tab.click(each("Blank draft", "Copy this draft"))
  expect draft_names(tab) == List.filled_by(12, i => "Draft {i + 1}")
  expect tab.is_visible("A page holds 12 drafts. Delete one to make room for another.")
}

type Deed = keep_word | change_gap | undo | copy_draft | open_first | take_line | delete | resize
data Turn { is_second_tab: Bool, deed: Deed }
type Turns = List<Turn> where it.size <= 5

fn perform(tab: BrowserTab, deed: Deed) {
  names = draft_names(tab)
  match deed {
    :keep_word => tab.press_in(css(".words li:first-child button"), "enter")
    :change_gap => if tab.count(css(".gap")) > 0 {
      tab.press_in(css(".fragment:first-child .gap"), "enter")
    }
    :undo => tab.press_in("Open draft", "ctrl+z")
    :copy_draft => tab.press_in("Copy this draft", "enter")
    :open_first => open_draft(tab, names[0])
    :take_line => if names.first_where(name => name != draft_open(tab)) is some(other) {
      compare_with(tab, other)
      tab.press_in(css(".lines li:first-child button"), "enter")
    }
    :delete => if names.size > 1 { delete_draft(tab, names[0]) }
    :resize => slide_width(tab, 20)
  }
}

test "whatever two tabs do, each draft stays as it was last left, and comes back so" (
  turns: Turns,
) {
  set_time_limit(120s)
  var made = Drafts(marks: "k.k")
  made.add(Draft { id: 0, name: "", marks: ".k" })
  saved = SavedPage {
    id: "a",
    source: "",
    text: "a b c d e f g h i j k l",
    width: 40,
    drafts: made,
  }

  first = open_stored(shelf_of([saved]))
  second = open_tab("/")
  open_draft(first, "Draft 1")
  var left = Map.of([("Draft 1", "a c"), ("Draft 2", "b")], pair => (Text(pair.0), Text(pair.1)))
  for turn in turns {
    (tab, other) = if turn.is_second_tab { (second, first) } else { (first, second) }
    (was_open, other_open) = (draft_open(tab), draft_open(other))
    perform(tab, turn.deed)
    wait(1s)
    if turn.deed is :copy_draft { left[draft_open(tab)] = copy left[was_open] }
    if turn.deed is :keep_word | :change_gap | :undo | :take_line {
      left[was_open] = verse_shown(tab)
    }

    for each_tab in [first, second] { expect verse_shown(each_tab) == left[draft_open(each_tab)] }
    expect draft_open(other) == other_open or not draft_names(tab).has(other_open)
  }

  first.reload()
  expect entries(first).size == 1 and verses(first) == draft_names(first).map(name => left[name])
}
