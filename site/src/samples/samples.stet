// Passages from the public domain, for someone who has nothing to paste.
import ../rules/drafts { Drafts }
import ../rules/layout { Width }
import ../rules/passage { Span }
import ../rules/saved_page { SavedPage }
import ../rules/search
import ../rules/sheet { Sheet }
import ../rules/way
import ../rules/wish { Wish }

const moby_dick_text: Str = embed "moby-dick.txt"
const walden_text: Str = embed "walden.txt"
const frankenstein_text: Str = embed "frankenstein.txt"
const origin_text: Str = embed "origin.txt"

pub table Sample | title: Str                 | author: Str           | text: Str         | wish: Str {
  moby_dick      | "Moby-Dick"                | "Herman Melville"     | moby_dick_text    | "I quietly cherish the ocean"
  walden         | "Walden"                   | "Henry David Thoreau" | walden_text       | "I wanted to be sublime"
  frankenstein   | "Frankenstein"             | "Mary Shelley"        | frankenstein_text | "the rain breathed my care"
  origin         | "On the Origin of Species" | "Charles Darwin"      | origin_text       | "birds are a simple beginning"
}

pub fn Sample.source(self) -> Text { "{@author}, {@title}" }

// Each paragraph on one line, so that it fits a field of any width.
pub fn Sample.unwrapped(self) -> Text {
  @text.split_text("\n\n").map(part => part.trim().replace("\n", " ")).join("\n\n")
}

// A first visit opens on a poem that's under way, which shows the idea better than words can.
pub fn begun(width: Width) -> SavedPage {
  var sheet = Sheet(passage.read(Sample.moby_dick.text))
  var end = 0
  for phrase in ["Call me", "the watery part of", "November"] {
    best = search.ways(sheet, Wish(phrase))[0]
    _ = way.keep(edit sheet, best)
    end = best.cells[best.cells.size - 1]
  }

  sheet.paint(Span { start: 0, end }.cells().filter(cell => not sheet.is_kept(cell)), :erased)
  sample = Sample.moby_dick
  SavedPage {
    id: "first",
    source: sample.source(),
    text: sample.text,
    width,
    drafts: Drafts(),
  }.with_marks_of(sheet)
}

// A phrase to try, if this is one of the samples and the phrase can still be found in it.
pub fn example_wish(source: Str, sheet: Sheet) -> Text? {
  sample = try Sample.all.first_where(other => other.source() == source)
  best = try search.ways(sheet, Wish(sample.wish)).first()
  if best.cut(sheet) is :whole { sample.wish } else { none }
}
