import test_tabs { BrowserTab, css, open_tab, wait }

import ../helpers { dab, open_page, poem_shown, slide_width, verse_shown }

with test_tabs

fn copy_of_poem(tab: BrowserTab) -> Text {
  tab.click("Copy")
  wait(1s)
  tab.copied() else ""
}

test "a gap goes from a space to a new line to a join, and the copy follows" {
  tab = open_tab("/")
  expect copy_of_poem(tab) == "Call me\nthe watery part of\nNovember"
  tab.click("Gap after watery: space")
  expect copy_of_poem(tab) == "Call me\nthe watery\npart of\nNovember"
  expect tab.count(css(".poem br")) == 3
  tab.click("Gap after watery: new line")
  expect poem_shown(tab) == "Call me the waterypart of November"
  tab.click("Gap after watery: joined")
  expect copy_of_poem(tab) == "Call me\nthe watery part of\nNovember"
  tab.click("Undo")
  expect poem_shown(tab) == "Call me the waterypart of November"
}

test "the poem's lines don't depend on the page's width" {
  tab = open_tab("/")
  slide_width(tab, each(20, 90))
  expect copy_of_poem(tab) == "Call me\nthe watery part of\nNovember"
}

test "the tally counts letters, and not punctuation" {
  tab = open_tab("/")
  expect tab.texts(css(".tally")) == ["29 letters kept, 285 erased, 571 undecided."]
  dab(tab, 7, 24)
  expect tab.texts(css(".tally")) == ["33 letters kept, 285 erased, 567 undecided."]
}

test "an empty poem says what to do, and has nothing to copy" {
  tab = open_tab("/")
  tab.click("Page")
  tab.click("Clear every mark")
  expect tab.is_visible("Nothing is kept yet. Brush a word on the page, or wish for a phrase.")
  expect tab.is_disabled("Copy")
}

test "a gap between letters that touch on the page can be joined and opened again" {
  tab = open_page("nowhere")
  tab.type("Phrase to find", "now here")
  tab.press("enter")
  tab.press_in("Gap after now: space", "enter")
  tab.press("enter")
  expect poem_shown(tab) == "nowhere" and tab.count(css(".gap")) == 1
  tab.press("enter")
  expect poem_shown(tab) == "now here"
}

fn open_all_kept(text: Str) -> BrowserTab {
  tab = open_page(text)
  tab.click("Line")
  dab(tab, 0, 0)
  tab
}

test "a kept 。 starts a new line, which can be pressed away for good" {
  tab = open_all_kept("月が出た。海が光る。")
  expect verse_shown(tab) == "月が出た。 / 海が光る。"
  tab.click("Export")
  tab.click("Save text")
  expect tab.downloads().map(file => file.text()) == ["月が出た。\n海が光る。"]
  tab.click("Close")
  tab.click("Gap after 月が出た。: new line")
  tab.reload()
  expect verse_shown(tab) == "月が出た。海が光る。"
}

test "the new line comes after more stops and closing brackets, and other signs get no gap" {
  tab = open_all_kept("「月だ！？」海が光る。「見て。」")
  expect verse_shown(tab) == "「月だ！？」 / 海が光る。 / 「見て。」"
    and tab.count(css(".gap")) == 2
  other = open_all_kept("pi is 3.14, a well-known sum")
  expect verse_shown(other) == "pi is 3.14, a well-known sum" and other.count(css(".gap")) == 5
}

test "a kept dash or 、 that touches the next letter has a join to press" {
  (before, after) = each(("the sea—", "the sky"), ("月が出た、", "海が光る。"), ("月亮，", "海"))
  tab = open_all_kept(before + after)
  expect verse_shown(tab) == before + after
  tab.press_in(css(".gap.joined"), "enter")
  expect verse_shown(tab) == "{before} {after}"
  tab.press("enter")
  expect verse_shown(tab) == "{before} / {after}"
}
