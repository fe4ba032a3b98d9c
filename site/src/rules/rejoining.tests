import ./drafts { Drafts }
import ./sheet { Mark }

// With the parts of a break, there's one of each kind of character that clings or gets no cell.
table Piece   | text: Str {
  small       | "a"
  broken      | "-\nb"
  soft_broken | "\u{ad} \r\nℹ"
  hyphen      | "\u{2010}"
  space       | " "
  line_break  | "\n"
  apostrophe  | "’"
  ideograph   | "月"
  accent      | "\u{301}"
  joiner      | "\u{200d}"
  prefix      | "\u{d4e}"
  private_use | "\u{f001}"
}

fn marks_but_hyphens(page: SavedPage) -> List<(Text, Mark)> {
  opened = page.sheet() else panic("it has letters")
  List
    .filled_by(opened.cells.size, i => (copy opened.cells[i].glyph, opened.marks[i]))
    .filter(pair => pair.0 != "-" and pair.0 != "\u{2010}")
}

test "however odd the passage, rejoining leaves no broken word, and moves no mark in any draft" (
  pieces: List<Piece>,
) {
  text = "a" + pieces.map(piece => piece.text).join("")
  var page = SavedPage {
    id: "a",
    source: "",
    text,
    width: 40,
    drafts: Drafts(marks: "kx.".repeat(40)),
  }

  page.drafts.add(Draft { id: 0, name: "", marks: ".kkx".repeat(30) })
  var rejoined = copy page
  rejoin(edit rejoined, Set.of(breaks.broken_words(page.text).map(word => word.id)), Set.of([1, 2]))
  expect breaks.broken_words(rejoined.text).is_empty()
  for id in [1, 2] {
    page.drafts.open(id)
    rejoined.drafts.open(id)
    expect marks_but_hyphens(rejoined) == marks_but_hyphens(page)
  }
}
