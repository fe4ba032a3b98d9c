import test_tabs { BrowserTab, css, open_tab, wait }

import ../helpers {
  compare_with, dab_night, delete_draft, letters, open_draft, start_night, start_page, verse_shown,
  verses,
}
import ../rules/helpers as sketching { marked }

with test_tabs

// Draft 1 is "night long / there / cold sea, note", and a blank Draft 2 is open.
fn open_beside_first_draft() -> BrowserTab {
  tab = open_tab("/")
  start_night(tab)
  dab_night(tab, ["night", "long", "there", "cold", "sea", ","])
  tab.click("Letter")
  dab_night(tab, ["nothing", "othing", "thing", "e home"])
  tab.click("Word")
  tab.click("Gap after there: space")
  tab.click("Gap after not: space")
  tab.click("Gap after not: new line")
  expect verse_shown(tab) == "night long / there / cold sea, note"
  tab.click("Blank draft")
  tab
}

fn is_comparing(tab: BrowserTab) -> Bool {
  tab.count(css(".outlines rect, .outlined, .lines, .draft-name")) > 0
}

test "both poems show by name, and the other's letters are outlined even where they're erased" {
  tab = open_beside_first_draft()
  dab_night(tab, ["We"])
  tab.click("Erase")
  dab_night(tab, ["night"])
  saved = tab.stored(:local, "shelf")
  compare_with(tab, "Draft 1")
  expect tab.texts(css(".draft-name")) == ["Draft 2", "Draft 1"] and verse_shown(tab) == "We"
  expect tab.texts(css(".line")) == ["night long", "there", "cold sea, note"]
  expect letters(tab, "outlined") == "nightlongtherecoldsea,note"
  expect letters(tab, "erased") == "night" and letters(tab, "lit") == ""
  outline = css(".outlines rect:first-child")
  expect ["x", "y", "width"].map(name => tab.attribute(outline, name) else "") == ["87", "42", "62"]
  expect tab.count(css(".outlines rect")) == 7 and tab.stored(:local, "shelf") == saved
}

fn take_line(tab: BrowserTab, number: Int) {
  tab.click(css(".lines li:nth-child({number}) button"))
}

fn reasons(tab: BrowserTab) -> List<Text> { tab.texts(css(".reason")) }

// It keeps "is" and the "the" of "there", and erases the "c" of "cold".
fn open_awkward_draft() -> BrowserTab {
  tab = open_beside_first_draft()
  dab_night(tab, ["is"])
  tab.click("Letter")
  dab_night(tab, ["there", "here", "ere"])
  tab.click("Erase")
  dab_night(tab, ["cold"])
  tab
}

test "a line is taken with its punctuation and joins, as one step that changes no other draft" {
  tab = open_beside_first_draft()
  dab_night(tab, ["We", "home"])
  compare_with(tab, "Draft 1")
  expect verse_shown(tab) == "We home"
  take_line(tab, 3)
  expect verse_shown(tab) == "We / cold sea, note / home"
  expect letters(tab, "kept") == "Wecoldsea,notehome"
  tab.click("Undo")
  expect verse_shown(tab) == "We home" and reasons(tab) == ["", "", ""]
  tab.click("Redo")
  tab.reload()
  expect verses(tab) == ["night long / there / cold sea, note", "We / cold sea, note / home"]
}

test "a line that isn't fair is refused, with a reason that follows the brush" {
  tab = open_awkward_draft()
  compare_with(tab, "Draft 1")
  expect reasons(tab)
    == ["It jumps “is”.", "It would grow “the”.", "It needs an erased letter, the “c” of “cold”."]
  for number in 1..=3 {
    tab.press_in(css(".lines li:nth-child({number}) button"), "enter")
  }

  expect verse_shown(tab) == "is / the" and tab.count(css(".lines [aria-disabled=true]")) == 3
  tab.click("Undecide")
  dab_night(tab, ["cold"])
  expect reasons(tab)[2] == ""
  take_line(tab, 3)
  expect verse_shown(tab) == "is / the / cold sea, note"
}

test "a gap that she chose outlasts taking a line, which is then already in the poem" {
  tab = open_beside_first_draft()
  dab_night(tab, ["cold", "sea"])
  tab.click("Gap after cold: space")
  compare_with(tab, "Draft 1")
  take_line(tab, 3)
  expect verse_shown(tab) == "cold / sea, note"
  expect reasons(tab) == ["", "", "It’s already in your poem."]
  expect tab.count(css(".lines [aria-disabled=true]")) == 1
}

fn reason_for(source: Str, open: Str) -> Text {
  (from, into) = (marked(source), marked(open))
  :refused(fault, cell) = line.Room(into).verdict(line.lines(from)[0], from) else return ""
  explain(fault, cell, into, from, poem.words(into))
}

test reason_for {
  "[sea, sky]", "sea<,> sky"   => "It needs the erased “,”."
  "[sea], [sky]", "[sea,] sky" => "It jumps “,”."
  "[a the]re", "a [there]"     => "It would split “there”."
  "a the[re]", "[a] [the]re"   => "It takes from “there”, which has a kept letter."
  "a [still]", "[a s]t[ill]"   => "It takes from inside “sill”."
}

test "a line is lit while it's pointed at or has the focus, even if it's refused" {
  tab = open_awkward_draft()
  compare_with(tab, "Draft 1")
  tab.type("Phrase to find", "home")
  tab.hover(css(".line", text: "cold sea, note"))
  expect letters(tab, "lit") == "coldsea,note"
  tab.hover(css("h1"))
  expect letters(tab, "lit") == "home"
  tab.focus(css(".lines li:first-child button"))
  expect letters(tab, "lit") == "nightlong"
  tab.hover(css(".word", text: "came"))
  expect letters(tab, "lit") == "came"
  tab.press_in(css(".lines li:first-child button"), "tab")
  expect letters(tab, "lit") == "there"
  tab.press("/")
  expect letters(tab, "lit") == "home"
}

test "comparing shows in no export" {
  tab = open_awkward_draft()
  for _ in 0..2 {
    tab.click("Export")
    for kind in ["SVG", "PNG", "text"] {
      tab.click("Save {kind}")
      wait(2s)
    }

    tab.click("Close")
    compare_with(tab, "Draft 1")
  }

  files = tab.downloads().map(file => file.body)
  expect files.size == 6 and files[..3] == files[3..]
}

type Ending = stop | pick_nothing | open_other | add_draft | open_page | delete_other | delete_open

test "comparing ends when it's stopped, or either draft is left or deleted, and stays ended" {
  tab = open_tab("/")
  tab.click("Blank draft")
  tab.click("Blank draft")
  compare_with(tab, "Draft 1")
  expect is_comparing(tab)
  match each(Ending.all) {
    :stop => tab.click("Stop comparing")
    :pick_nothing => compare_with(tab, "No other draft")
    :open_other => open_draft(tab, "Draft 2")
    :add_draft => tab.click("Copy this draft")
    :open_page => {
      start_page(tab, "one")
      tab.click("My pages")
      tab.click(css(".entry", showing: "Melville"))
    }
    :delete_other => delete_draft(tab, "Draft 1")
    :delete_open => delete_draft(tab, "Draft 3")
  }

  expect not is_comparing(tab)
  if tab.is_visible("Bring it back") { tab.click("Bring it back") }
  open_draft(tab, "Draft 3")
  expect not is_comparing(tab)
}
