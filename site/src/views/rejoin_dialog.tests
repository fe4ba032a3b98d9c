import test_tabs { BrowserTab, css, wait }

import ../helpers {
  ask_to_rejoin, dab, draft_open, entries, letters, morning, open_draft, open_page, open_phone,
  open_stored, page_shown, rejoin_except, rows_shown, shelf_of, slide_width, start_page,
  verse_shown, verses,
}
import ../rules/drafts { Drafts }
import ../rules/saved_page { SavedPage }

with test_tabs

const broken = "It was a beauti- ful morning, and the well- known light lay on the wa- ter."
const mended = "It was a beautiful morning, and the well- known light lay on the water."

fn listed(tab: BrowserTab) -> List<Text> { tab.texts(css("dialog li label")) }

// What's said beside each listed word.
fn warnings(tab: BrowserTab) -> List<Text> {
  List.filled_by(
    listed(tab).size,
    i => tab.texts(css("dialog li:nth-child({i + 1}) small")).join(""),
  )
}

fn tick(number: Int) -> Text { css("dialog li:nth-child({number}) input") }

fn can_rejoin(tab: BrowserTab) -> Bool {
  tab.click("Page")
  is_enabled = tab.is_enabled("Rejoin broken words")
  tab.press("escape")
  is_enabled
}

test "the broken words are listed and ticked, and with none ticked she can only cancel" {
  tab = open_page(morning)
  expect page_shown(tab) == broken
  ask_to_rejoin(tab)
  expect tab.has_text(css("dialog"), "The hyphens in the ticked words will go")
  expect listed(tab) == ["beautiful", "wellknown", "water"]
  for word in listed(tab) {
    expect tab.is_checked(word) and tab.is_enabled("Rejoin")
    tab.click(word)
  }

  expect tab.is_disabled("Rejoin")
  tab.click("Cancel")
  expect page_shown(tab) == broken
  tab.reload()
  expect page_shown(tab) == broken
}

test "cancelling with words ticked saves nothing, nor does Enter on a tick, and the ticks start afresh" {
  tab = open_page(morning)
  saved = tab.stored(:local, "shelf")
  ask_to_rejoin(tab)
  tab.click("water")
  tab.press_in("wellknown", "enter")
  if each(true, false) { tab.click("Cancel") } else { tab.press("escape") }
  expect tab.stored(:local, "shelf") == saved and page_shown(tab) == broken
  ask_to_rejoin(tab)
  expect tab.is_checked("water")
}

test "only the ticked words are rejoined, for good, and it's no step of undo" {
  tab = open_page(morning)
  ask_to_rejoin(tab)
  for word in ["water", "wellknown", "water"] { tab.click(word) }
  tab.click("Rejoin")
  expect page_shown(tab) == mended and tab.is_disabled("Undo") and tab.is_focused("Page")
  tab.reload()
  expect page_shown(tab) == mended
  ask_to_rejoin(tab)
  expect listed(tab) == ["wellknown"]
}

test "a rejoined word is one word for the list, a wish, the brush and an export" {
  tab = open_page(morning)
  rejoin_except(tab, ["wellknown"])
  expect tab.texts(css(".word")).join(" ")
    == "It was a beautiful morning and the well known light lay on water"
  tab.type("Phrase to find", "beautiful water")
  expect tab.has_text(css(".ways li:first-child"), "whole words")
  dab(tab, 0, 15)
  expect letters(tab, "kept") == "beautiful"
  tab.click("Export")
  tab.click("Save text")
  expect tab.downloads().map(file => file.text()) == ["beautiful"]
}

test "the command is disabled on a page that has no broken word" {
  tab = open_page(
    "Anglo-\nSaxon, pages 12-\n14, pre- and post-war, wait--\nno, wait—\nno, wait -\nno, end-\n\nless"
  )
  expect not can_rejoin(tab)
  start_page(tab, morning)
  expect can_rejoin(tab)
}

test "a word with several breaks is listed once, and one that comes twice has two ticks" {
  tab = open_page(
    "An extra- \n ordi-\nnary mor\u{ad}\nning. Dé\u{2010}\njà vu, wa-\nter and wa-\nter."
  )
  ask_to_rejoin(tab)
  expect listed(tab) == ["extraordinary", "morning", "Déjà", "water", "water"]
  tab.click(tick(4))
  tab.click("Rejoin")
  expect page_shown(tab) == "An extraordinary morning. Déjà vu, wa- ter and water."
  dab(tab, 0, 17)
  dab(tab, 0, 26)
  expect verse_shown(tab) == "morning / Déjà"
}

test "each word names the drafts whose poems it would change, and no others" {
  tab = open_page("the sea-\nson ends in wa-\nter")
  for column in [0, 9] { dab(tab, 0, column) }
  tab.click("Gap after the: space")
  for column in [4, 21] { dab(tab, 0, column) }
  expect verse_shown(tab) == "the sea / son wa"
  tab.click("Blank draft")
  ask_to_rejoin(tab)
  expect listed(tab) == ["season", "water"] and warnings(tab) == ["Changes “Draft 1”", ""]
  expect tab.is_checked("season") and tab.is_checked("water")
  tab.click("season")
  tab.click("Rejoin")
  expect verses(tab) == ["the sea / son wa", ""]
  rejoin_except(tab, [])
  expect verses(tab) == ["the season wa", ""]
}

test "a word is shown with the hyphenated parts that touch it" {
  tab = open_page("my son-in-\nlaw and her mother-\nin-law")
  ask_to_rejoin(tab)
  expect listed(tab) == ["son-inlaw", "motherin-law"]
}

// The version before rejoining saved this.
const saved_log = """
  \{"pages":[\{"stet_version":2,"id":"a","source":"Log","width":20,
  "text":"It was a beauti-\\nful morning, and the well-\\nknown light lay on the wa-\\nter.",
  "drafts":\{"all":[\{"id":1,"name":"Draft 1","marks":"","seams":[]},
  \{"id":2,"name":"Draft 2","marks":"","seams":[]}],"open_id":2,"last_id":2}}]}
  """

test "a page that was saved earlier is rejoined in every draft, and is still the same page" {
  tab = open_stored(saved_log)
  expect rows_shown(tab)[0] == "It was a beauti- ful"
  rejoin_except(tab, [])
  expect draft_open(tab) == "Draft 2" and rows_shown(tab)[0] == "It was a beautiful"
  expect entries(tab) == ["Nothing kept yet Log (open) 2 drafts, at “Draft 2”"]
  open_draft(tab, "Draft 1")
  expect rows_shown(tab)[0] == "It was a beautiful" and not can_rejoin(tab)
  expect tab.attribute(css("#page"), "viewBox")?.starts_with("0 0 320 ") == true
}

test "every draft's marks and gaps stay on their letters, and come back after a reload" {
  set_time_limit(120s)
  tab = open_page(morning)
  slide_width(tab, 90)
  for column in [9, 15, 17, 50, 56] { dab(tab, 0, column) }
  tab.click("Gap after light: space")
  tab.click("Blank draft")
  for column in [21, 67, 71] { dab(tab, 0, column) }
  tab.click("Erase")
  for column in [15, 17, 42, 60] { dab(tab, 0, column) }
  expect verses(tab) == ["beauti- ful light / lay", "morning wa ter"]
  rejoin_except(tab, ["wellknown"])
  if each(true, false) { tab.reload() }
  expect verses(tab) == ["beautiful light / lay", "morning water"]
  expect letters(tab, "erased") == "ful-on"
}

fn expect_buttons_on_phone(tab: BrowserTab) {
  for button in ["Cancel", "Rejoin"] {
    box = tab.bounding_box(button)
    expect 0.0 <= box.x
      and box.x + box.width <= 390.0
      and 0.0 <= box.y
      and box.y + box.height <= 800.0
  }
}

test "a thousand broken words can all be reached on a phone, and rejoined" {
  set_time_limit(120s)
  tab = open_phone()
  start_page(tab, "wa-\nter ".repeat(1000))
  tab.tap("Page")
  tab.tap("Rejoin broken words")
  expect listed(tab) == List.filled(1000, Text("water"))
  expect not tab.overflows_horizontally(css("html, dialog, dialog ul"))
  expect_buttons_on_phone(tab)

  // A finger unticks each of these, and the keyboard ticks it again.
  for number in [1, 500, 1000] {
    tab.tap(tick(number))
    expect not tab.is_checked(tick(number))

    // Chromium lets go of what was tapped a moment later, which would also let go of a held Space.
    while tab.count(css("dialog li:active")) > 0 { wait(10ms) }
    tab.press("shift+tab")
    tab.press("tab")
    tab.press("space")
    expect tab.is_checked(tick(number))
  }

  tab.press("tab")
  expect tab.is_focused("Cancel")
  tab.press("tab")
  if each(true, false) { tab.press("enter") } else { tab.tap("Rejoin") }
  expect letters(tab, "undecided") == "water".repeat(1000)
  expect tab.stored(:local, "shelf")?.contains("\"{"water ".repeat(1000)}\"") == true
}

test "a thousand words can each name twelve drafts on a phone" {
  set_time_limit(120s)
  var twelve = Drafts(marks: "k".repeat(6000))
  for _ in 1..12 { twelve.add(copy twelve.opened()) }
  twelve.rename(12, "W".repeat(40))
  saved = SavedPage {
    id: "a",
    source: "",
    text: "wa-\nter ".repeat(1000),
    width: 32,
    drafts: twelve,
  }

  tab = open_phone(stored: shelf_of([saved]))
  tab.tap("Page")
  tab.tap("Rejoin broken words")
  names = List.filled_by(11, i => "“Draft {i + 1}”, ").join("") + "“{"W".repeat(40)}”"
  expect listed(tab) == List.filled(1000, Text("water"))
  expect tab.texts(css("dialog li small")) == List.filled(1000, "Changes {names}")
  expect not tab.overflows_horizontally(css("html, dialog, dialog ul"))
  expect_buttons_on_phone(tab)
  for number in [1, 500, 1000] {
    tab.tap(tick(number))
    expect not tab.is_checked(tick(number))

    // The next tick is scrolled to the same place, where a press at once would be a double one.
    wait(1s)
  }

  tab.tap("Rejoin")
  expect letters(tab, "kept").size == 5003
}
