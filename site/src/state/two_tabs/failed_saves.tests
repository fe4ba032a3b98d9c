// A tab that has had no room to save, while another goes on saving.
import json
import test_tabs { BrowserTab, css, open_tab, wait }

import ../../helpers {
  dab, delete_draft, delete_page, draft_names, draft_open, entries, keep_phrase, open_draft,
  open_page, open_stored, poem_shown, rejoin_except, shelf_of, slide_width, stored_text,
  verse_shown, verses,
}
import ../../rules/drafts { Drafts }
import ../../rules/poem
import ../../rules/saved_page { SavedPage }
import ../../rules/shelf { Shelf }

with test_tabs

// Each page is given as its source and its text, and the first is open.
fn open_pages(pages: [(Str, Str)]) -> BrowserTab {
  saved = pages.map(((source, text)) => {
    SavedPage { id: source, source, text, width: 40, drafts: Drafts() }
  })

  open_stored(shelf_of(saved))
}

const failure_notice = "Your changes couldn't be saved on this device."

// It has kept "one", and failed to save that.
fn open_after_failing() -> BrowserTab {
  (alpha, beta) = ("alpha ".repeat(200), "beta ".repeat(200))
  tab = open_pages([("Count", "one two three"), ("Alpha", alpha), ("Beta", beta)])
  tab.set_storage_full(true)
  keep_phrase(tab, "one")
  expect tab.screen().contains(failure_notice)
  tab.set_storage_full(false)
  tab
}

test "once there's room a failed save is made good, though another tab has saved meanwhile" {
  first = open_after_failing()
  second = open_tab("/")
  delete_page(second, "Alpha")
  wait(1s)
  second.close()
  delete_page(first, "Beta")
  keep_phrase(first, "two")
  expect not first.screen().contains(failure_notice)
  first.reload()
  expect first.browser_messages().is_empty() and verse_shown(first) == "one two"
  expect entries(first) == ["one two Count (open)"]
}

test "if the other tab marked the same draft meanwhile, both versions stay" {
  first = open_after_failing()
  second = open_tab("/")
  delete_page(second, "Alpha")
  wait(1s)
  keep_phrase(second, "three")
  wait(1s)
  second.close()
  delete_page(first, "Beta")
  expect first.is_visible("That page had been changed meanwhile, so both versions are in My pages.")
  keep_phrase(first, "two")
  first.reload()
  expect first.browser_messages().is_empty()
  expect entries(first) == ["one two Count (open)", "three Count"]
}

test "while there's still no room, a clash makes just one copy, and she can still undo" {
  first = open_after_failing()
  keep_phrase(open_tab("/"), "three")
  first.set_storage_full(true)
  keep_phrase(first, "two")
  first.click("Undo")
  first.click("Undo")
  first.set_storage_full(false)
  first.click("Redo")
  first.reload()
  expect entries(first)[..3] == ["one Count (open)", "three Count", "Nothing kept yet Alpha"]
}

test "a tab that couldn't save doesn't take another's version, or make copies of its own" {
  first = open_page("one two three")
  first.set_storage_full(true)
  dab(first, 0, 0)
  first.set_storage_full(false)
  second = open_tab("/")
  dab(second, 0, 8)
  wait(1s)
  dab(first, 0, 4)
  wait(1s)
  expect poem_shown(first) == "one two" and poem_shown(second) == "three"
  first.click("My pages")
  expect first.texts(css(".verse")) == ["one two", "three"]
}

test "any kind of change saves what had failed" {
  first = open_pages([("Count", "one two three"), ("Alpha", "a"), ("Beta", "b"), ("Gamma", "c")])
  for _ in 0..2 { first.press_in("Blank draft", "enter") }
  kind = each("delete a page", "open a page", "delete a draft", "a page back", "a draft back")
  if kind == "a page back" { delete_page(first, "Beta") }
  if kind == "a draft back" { delete_draft(first, "Draft 1") }
  first.set_storage_full(true)
  keep_phrase(first, "one")
  first.set_storage_full(false)
  delete_page(open_tab("/"), "Alpha")
  match kind {
    "delete a page" => delete_page(first, "Beta")
    "open a page" => {
      first.click("My pages")
      first.click(css(".entry", showing: "Gamma"))
      first.click("Leave it")
    }
    "delete a draft" => delete_draft(first, "Draft 1")
    else => first.click("Bring it back")
  }

  expect_saved(Done { words: ["one"], deleted: ["Alpha"] }, shelf_stored(first))
  if kind == "open a page" { expect shelf_stored(first).pages[0].source == "Gamma" }
}

test "a draft that couldn't be saved joins the other tab's marks, in the one page" {
  first = open_pages([("Count", "one two three")])
  second = open_tab("/")
  first.set_storage_full(true)
  first.click("Blank draft")
  first.set_storage_full(false)
  keep_phrase(second, "three")
  keep_phrase(first, "one")
  first.reload()
  expect entries(first).size == 1 and verses(first) == ["three", "one"]
}

test "deleting a page that couldn't be saved doesn't open one that another tab has deleted" {
  first = open_after_failing()
  delete_page(open_tab("/"), "Alpha")
  delete_page(first, "Count")
  expect entries(first) == ["Nothing kept yet Beta (open)"]
}

test "a poem that couldn't be saved isn't changed by another tab's rejoining" {
  first = open_pages([("Sea", "sea-\nson")])
  second = open_tab("/")
  first.set_storage_full(true)
  keep_phrase(first, "sea son")
  first.set_storage_full(false)
  rejoin_except(second, [])
  slide_width(first, 30)
  expect entries(first) == ["sea son Sea (open)", "Nothing kept yet Sea"]
  expect shelf_stored(first).pages.map(saved => saved.text) == ["sea-\nson", "season"]
}

const animals = ["ant", "bee", "cat", "dog", "eel", "fox", "gnu", "hen"]

type Deed = keep_word | delete_old_page | switch_draft | add_draft | resize | rejoin
data Turn { is_second_tab: Bool, has_room: Bool, deed: Deed }
type Turns = List<Turn> where it.size <= 5

// What one tab has done, and so has to be saved.
data Done { words: List<Text> = [], deleted: List<Text> = [], drafts_marked: List<Text> = [] }

// Every deed is a change, so one that can't be done gives way to keeping the turn's own word.
fn perform(tab: BrowserTab, deed: Deed, turn: Int, edit done: Done) {
  match deed {
    :delete_old_page if done.deleted.size < 2 => {
      title = ["Old", "Older"][done.deleted.size]
      if entries(tab).has("Nothing kept yet {title}") {
        delete_page(tab, title)
        return done.deleted.push(title)
      }
    }
    :switch_draft => {
      other = draft_names(tab).first_where(name => name != draft_open(tab))
      return open_draft(tab, other else panic("it has two drafts or more"))
    }
    :add_draft => return tab.press_in("Blank draft", "enter")
    :resize => return slide_width(tab, 21 + turn)
    :rejoin if tab.count(css("#page text", text: "-")) > 0 => return rejoin_except(tab, [])
    else => {}
  }

  keep_phrase(tab, animals[turn])
  done.words.push(animals[turn])
  done.drafts_marked.push(draft_open(tab))
}

fn shelf_stored(tab: BrowserTab) -> Shelf { json.decode<Shelf>(stored_text(tab)) }

fn expect_saved(done: Done, stored: Shelf) {
  poems = stored.pages.flat_map(saved => {
    like = saved.sheet() else panic("it has letters")
    saved.drafts.all.map(draft => poem.text(draft.sheet_like(like)))
  })

  for word in done.words { expect poems.any(verse => verse.contains(word)) }
  for title in done.deleted { expect stored.pages.all(saved => saved.source != title) }
}

test "however two tabs' saves fail, a change with room saves all of its tab's work, and undoes none" (
  turns: Turns,
) {
  set_time_limit(120s)
  first = open_pages([("Zoo", "{animals.join(" ")} wa-\nter"), ("Old", "a"), ("Older", "b")])
  first.click("Blank draft")
  tabs = [first, open_tab("/")]
  open_draft(first, "Draft 1")
  var done = [Done {}, Done {}], saved = [Done {}, Done {}]
  endings =
    [false, true].map(is_second_tab => Turn { is_second_tab, has_room: true, deed: :resize })
  for number, turn in turns + endings {
    who = if turn.is_second_tab { 1 } else { 0 }
    first.set_storage_full(not turn.has_room)
    perform(tabs[who], turn.deed, number, edit done[who])
    wait(1s)
    if turn.has_room { saved[who] = copy done[who] }
    for work in saved { expect_saved(work, shelf_stored(first)) }
  }

  // A page is copied only if the two tabs' work may have clashed.
  may_clash = done[0].drafts_marked.any(name => done[1].drafts_marked.has(name))
    or turns.any(turn => turn.deed is :add_draft | :rejoin)
  expect may_clash or shelf_stored(first).pages.count(it => it.source == "Zoo") == 1
  for tab in tabs {
    tab.reload()
    expect tab.browser_messages().is_empty()
  }
}
