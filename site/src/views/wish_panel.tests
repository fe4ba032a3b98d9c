import test_tabs { BrowserTab, css, open_tab }

import ../helpers {
  begun, dab, keep_phrase, letters, open_page, open_stored, poem_shown, shelf_of_passage,
  verse_shown,
}

with test_tabs

fn status(tab: BrowserTab) -> Text { tab.texts(css("form .hint")).join("") }

test "the example lights up, and joins the poem when it's kept" {
  tab = open_tab("/")
  tab.click("I quietly cherish the ocean")
  expect letters(tab, "lit") == "Iquietlycherishtheocean"
  expect tab.count(css("#lit rect")) == 5
  expect tab.texts(css(".way"))[0] == "I quietly cherish the ocean whole words, lines 17–21"
  expect poem_shown(tab) == begun
  tab.click("Keep this way")
  expect poem_shown(tab) == "{begun} I quietly cherish the ocean"
  expect tab.value("Phrase to find") == "" and letters(tab, "lit") == ""
  tab.click("Undo")
  expect poem_shown(tab) == begun
}

test "the arrows choose another way, and Enter keeps that one just once" {
  tab = open_tab("/")
  tab.type("Phrase to find", "this")
  expect tab.texts(css(".way"))[..2] == ["This whole words, line 15", "this whole words, line 18"]
  tab.press("down")
  tab.press("enter")
  tab.press("enter")
  expect poem_shown(tab) == "{begun} this"
}

test "a wish finds other forms of its letters, and the poem keeps the passage's" {
  (text, phrase, kept) = each(
    ("the laﬆ ﬆar", "last star", "laﬆ ﬆar"),
    ("風か\u{3099}ふく", "風がふく", "風か\u{3099}ふく"),
  )
  tab = open_page(text)
  tab.paste("Phrase to find", phrase)
  expect tab.has_text(css(".ways li:first-child"), "whole words")
  tab.press("enter")
  expect poem_shown(tab) == kept
}

test "a stitched word reads as one word" {
  tab = open_tab("/")
  tab.type("Phrase to find", "swordship")
  expect tab.texts(css(".way"))[0] == "sword·ship from “sword ship”, lines 17–18"
  tab.press("enter")
  expect poem_shown(tab) == "{begun} swordship"
}

test "two words that are cut from one read as two" {
  tab = open_page("nowhere is it")
  tab.type("Phrase to find", "now here")
  expect tab.texts(css(".way")) == ["now here from “nowhere”, line 1"]
  tab.press("enter")
  expect poem_shown(tab) == "now here"
}

test "a word with a ligature is found by its plain spelling, and keeps its ligature" {
  tab = open_page("The ﬁre")
  tab.type("Phrase to find", "fire")
  expect tab.texts(css(".way")) == ["ﬁre whole words, line 1"]
  tab.press("enter")
  expect poem_shown(tab) == "ﬁre"
}

test "a wish drops the signs inside a word or a number" {
  tab = open_page("pi is 3.14, a well-known sum")
  for phrase in ["3.14", "well-known"] { keep_phrase(tab, phrase) }
  expect verse_shown(tab) == "3 14 well known"
}

test "a kept word counts as a wish that has other accents" {
  tab = open_page("ou bien")
  dab(tab, 0, 0)
  tab.type("Phrase to find", "où")
  expect status(tab) == "That’s already in your poem."
}

test "a wish takes no more than 120 letters" {
  tab = open_page("one two")
  tab.type("Phrase to find", "x".repeat(121))
  expect tab.value("Phrase to find") == "x".repeat(120)
}

test "erasing a lit word takes its way off the list" {
  tab = open_tab("/")
  tab.type("Phrase to find", "quietly")
  expect status(tab).ends_with("lit on the page.")
  tab.click("Erase")
  dab(tab, 16, 50)
  expect letters(tab, "erased").ends_with("drizzlyquietly")
  expect not tab.texts(css(".spelling")).has("quietly")
}

test "a phrase that can't be kept says why" {
  tab = open_tab("/")
  tab.type("Phrase to find", "drizzly")
  expect status(tab) == "“drizzly” can’t be spelled from what’s left."
  tab.type("Phrase to find", "the ocean breeze")
  expect status(tab).starts_with("“the ocean” is there, but “breeze” can’t follow it")
  expect letters(tab, "lit") == "theocean"
  tab.press("enter")
  expect poem_shown(tab) == begun
  tab.type("Phrase to find", "watery part of november")
  expect status(tab) == "That’s already in your poem."
  tab.type("Phrase to find", "?!")
  expect status(tab) == "Only letters and digits are looked for."
}

test "Undo's key takes back a phrase that was just kept, but not while another is being typed" {
  tab = open_tab("/")
  tab.type("Phrase to find", "soul")
  tab.press("enter")
  tab.type("Phrase to find", "oce")
  tab.press("ctrl+z")
  expect poem_shown(tab) == "{begun} soul"
  tab.press("escape")
  tab.press("ctrl+z")
  expect poem_shown(tab) == begun
}

test "the chosen way is outlined and the others are tinted, until another is chosen" {
  tab = open_page("so so")
  tab.type("Phrase to find", "so")
  expect status(tab) == "2 ways lit on the page."
  lefts = [css("#lit rect"), css(".other-way rect")]
  expect lefts.map(box => tab.attribute(box, "x") else "") == ["39", "75"]
  tab.click(css(".ways li:last-child button"))
  expect lefts.map(box => tab.attribute(box, "x") else "") == ["75", "39"]
}

test "a wish lights up while the mouse rests on a listed word" {
  tab = open_tab("/")
  tab.type("Phrase to find", "this")
  tab.hover(css(".word", text: "soul"))
  tab.press("down")
  expect tab.bounding_box(css("#lit rect")).width > 0.0 and letters(tab, "lit") == "this"
}

test "a wish lights up after / has taken away the list that had the focus" {
  tab = open_tab("/")
  tab.type("Phrase to find", "ocean")
  tab.resize(900, 700)
  tab.click(css("#panels [role=tab]", showing: "Words"))
  tab.focus(css(".word", text: "soul"))
  tab.press("/")
  expect letters(tab, "lit") == "ocean"
}

type Move = hover_word | focus_word | go_to_wish | type_wish | next_way | press_way
type Moves = List<Move> where it.size <= 6

fn show_panel(tab: BrowserTab, title: Str) {
  handle = css("#panels [role=tab]", showing: title)
  if tab.count(handle) == 1 { tab.click(handle) }
}

test "what's lit is what the poet turned to last, a listed word or her wish" (
  moves: Moves,
  is_wide: Bool,
) {
  set_time_limit(120s)
  tab = open_stored(shelf_of_passage("ox ax ex ex"))
  tab.type("Phrase to find", "ex")
  if not is_wide { tab.resize(900, 700) }
  for move in moves {
    if move is :hover_word | :focus_word { show_panel(tab, "Words") }
    if move is :type_wish | :next_way | :press_way { show_panel(tab, "Wish") }
    match move {
      :hover_word => tab.hover(css(".word", text: "ox"))
      :focus_word => {
        tab.focus("Where to look")
        tab.focus(css(".word", text: "ax"))
      }
      :go_to_wish => tab.press_in(css("#page"), "/")
      :type_wish => tab.type("Phrase to find", "ex")
      :next_way => tab.press_in("Phrase to find", "down")
      :press_way => tab.press_in(css(".ways li:first-child button"), "enter")
    }

    expect letters(tab, "lit") == match move {
      :hover_word => "ox"
      :focus_word => "ax"
      else => "ex"
    }
  }
}

test "a wish keeps the word that has its accents, though another comes before it" {
  tab = open_page("Le pain ou le vin, mais où est la mer ?")
  tab.type("Phrase to find", "où")
  expect tab.texts(css(".spelling"))[..2] == ["où", "ou"] and letters(tab, "lit") == "où"
  tab.press("enter")
  expect poem_shown(tab) == "où"
}

test "a wish keeps the word that has its accents, though another is nearer" {
  tab = open_page("où va le vent du soir ou la mer")
  tab.type("Phrase to find", "où mer")
  tab.press("enter")
  expect poem_shown(tab) == "où mer"
}
