import ./breaks
import ./helpers { marked }
import ./passage
import ./poem
import ./sheet { Gap }

fn without_brackets(text: Str) -> Text {
  text.replace("[", "").replace("]", "").replace("<", "").replace(">", "")
}

fn carried_to(sheet: Sheet, text: Str) -> Sheet {
  (Shift.between(sheet, Sheet(passage.read(text))) else panic("it's rejoined")).carry(sheet)
}

// The poem once every word is rejoined. Each of `gaps` is chosen to go before the cell that it
// names.
fn poem_after(text: Str, gaps: [(Int, Gap)] = []) -> Text {
  var sheet = marked(text)
  for (to, gap) in gaps {
    sheet.set_gap(sheet.kept_before(to) else panic("it's second"), to, gap)
  }

  plain = without_brackets(text)
  all = Set.of(breaks.broken_words(plain).map(word => word.id))
  poem.text(carried_to(sheet, breaks.rejoined(plain, all)))
}

test "marks stay on their letters, and a hyphen's goes with it" {
  sheet = marked("<a> [wa]<-\nt>[e]r, <so>-[so] fa[-]\n<ll>s [in]")
  expect carried_to(sheet, "a water, so-so falls in")
    == marked("<a> [wa]<t>[e]r, <so>-[so] fa<ll>s [in]")
}

test "there's no shift to a passage that differs by more than lost hyphens" {
  other = Sheet(passage.read(each("wate", "waters", "wa--ter", "wafer", "wa-ter,")))
  expect Shift.between(marked("wa-\nter"), other) is none
}

test "the kept letters of a rejoined word close up" {
  expect poem_after(each("[wa-\nter]", "[wa]-\n[ter]", "[wa]<->\n[ter]")) == "water"
  expect poem_after("[w]a-\nt[er]") == "wer" and poem_after("wa[-]\nter") == ""
}

test "a gap that was chosen stays before its letter" {
  expect poem_after("wa-\nter [a b c]", [(7, :line_break), (8, :joined)]) == "a\nbc"
  expect poem_after("[wa]-\n[ter]", [(3, :line_break)]) == "wa\nter"
  expect poem_after("[wa-\nter]", [(3, :line_break)]) == "wa\nter"
  expect poem_after("[w]a[-\nter]", [(3, :space)]) == "w ter"
  expect poem_after("[so] wa[-\nter]", [(5, :line_break)]) == "so\nter"
  expect poem_after("wa[-\nter]", [(3, :line_break)]) == "ter"
}

test "a gap that was chosen while another word came before doesn't split a rejoined one" {
  var sheet = marked("[so] wa-\n[ter]")
  sheet.set_gap(1, 5, :line_break)
  sheet.paint([2, 3], :kept)
  expect poem.text(sheet) == "so wa\nter" and poem.text(carried_to(sheet, "so water")) == "so water"
}

test "a join through a hyphen stays, but a join to a hyphen alone runs no words together" {
  expect poem_after("[sun-]\nny [light]", [(6, :joined)]) == "sunlight"
  expect poem_after("[a] sun[-]\nny [light]", [(7, :joined)]) == "a light"
  expect poem_after("[a] sun[-]\nny [light]", [(4, :joined)]) == "a light"
  expect poem_after("[a] sun[-]\nny [light]", [(4, :joined), (7, :joined)]) == "alight"
  expect poem_after("sun[-]\nny [light]", [(6, :joined)]) == "light"
}

test "a gap from a damaged save, which follows no cell, stays before its letter" {
  var sheet = marked("wa-\nter [a b]")
  sheet.set_gap(each(-7, 8, 99), 7, :line_break)
  expect poem.text(carried_to(sheet, "water a b")) == "a\nb"
}

// A hyphen may break a word, and then it's rejoined at the first time, at the second, or never.
type Time = first | second | later
data Stamp { mark: Mark, is_kept: Bool, gap: Gap? }
data Letter { stamp: Stamp, is_spaced: Bool, hyphen: (Stamp, Time)? }

test "each cell that's left has its mark and its chosen gap, in one rejoining or two" (
  letters: List<Letter>,
) {
  var texts: List<Text> = ["", "", ""], stamps = List<Stamp>(), left = List<Int>()
  for letter in letters {
    if letter.hyphen is some((stamp, time)) {
      for round in 0..=Int(time) { texts[round].add("-\n") }
      if time is :later { left.push(stamps.size) }
      stamps.push(stamp)
    }

    for edit text in texts {
      text.add(if letter.is_spaced { "a " } else { "a" })
    }

    left.push(stamps.size)
    stamps.push(letter.stamp)
  }

  var sheet = Sheet(passage.read(texts[0]))
  for cell, stamp in stamps {
    sheet.paint([cell], if stamp.is_kept { :kept } else { stamp.mark })
    if stamp.gap is some(gap) and sheet.kept_before(cell) is some(from) {
      sheet.set_gap(from, cell, gap)
    }
  }

  carried = carried_to(sheet, texts[2])
  expect carried.marks == left.map(cell => sheet.marks[cell])
  expect carried_to(carried_to(sheet, texts[1]), texts[2]) == carried
  expect carried_to(sheet, texts[0]) == sheet
  for place, cell in left {
    from = carried.kept_before(place) else continue
    gap = sheet.seams.get(cell)?.gap
    was_joined = passage.Span { start: left[from] + 1, end: cell + 1 }.cells().all(to => {
      not sheet.is_kept(to) or sheet.gap_between(sheet.kept_before(to) else 0, to) is :joined
    })

    if gap is some(chosen) and (chosen is not :joined or was_joined) {
      expect carried.gap_between(from, place) == chosen
    } else {
      expect not carried.seams.has(place)
    }
  }
}
