import unicode

import ./helpers { Sketch, sketched }
import ./poem
import ./shelf { Shelf }

fn page_of(text: Str, marks: Str = "", seams: List<SavedSeam> = []) -> SavedPage {
  SavedPage { id: "a", source: "", text, width: 40, drafts: Drafts(marks: marks, seams: seams) }
}

test "a sheet comes back from JSON just as it was" (sketches: List<Sketch>) {
  sheet = sketched(sketches)
  if not sheet.cells.any(cell => cell.is_letter()) { return }
  saved = page_of(sketches.map(sketch => sketch.sign.text).join("")).with_marks_of(sheet)
  expect json.decode<Shelf>(json.encode(Shelf { pages: [saved] })).pages[0].sheet() == sheet
}

// A mark is saved by its cell's number. So if a passage is ever cut differently, by this code or a
// newer Unicode table, the marks on pages that are already saved will slip, and this will fail.
test "a page that an earlier version saved opens with each mark on its own letter" {
  text =
    "\u{feff}The ﬁre\u{a0}— Cæsar’s hy\u{ad}phen,\r\n\r\ne\u{301}te\u{301} 👩‍🚀 🇫🇷 月光 कि 3.1 end"
  saved = """
    \{"id":"a","source":"","text":{json.encode(text)},"width":40,
    "marks":"xxxkkk.......k..kk...k..k..kkx..kkk","seams":[\{"from":5,"to":13,"gap":"joined"}]}
    """

  page = json.decode<Shelf>("\{\"pages\":[{saved}]}").pages[0]
  expect page.drafts.all.map(draft => draft.name) == ["Draft 1"]
  sheet = page.sheet() else panic("it has letters")
  expect sheet.cells.size == 35 and poem.text(sheet) == "ﬁres ph\ne\u{301} 👩‍🚀 光 कि end"
  expect sheet.cells_marked(:erased).map(cell => sheet.cells[cell].glyph).join("") == "The3"
}

test "a saved page that has decomposed letters, an st ligature and 。 keeps its marks and gaps" {
  text = "ﬆar か\u{3099}。\u{1107}\u{1161}\u{1103}\u{1161} \u{95b}—sky"
  seams: List<SavedSeam> = [SavedSeam { from: 6, to: 7, gap: :line_break }]
  sheet = page_of(text, marks: "kx.kk.kkkk.x", seams: seams).sheet() else panic("it has letters")
  expect sheet.cells.size == 12
  expect poem.text(sheet) == "ﬆ か\u{3099}。\n\u{1103}\u{1161}\n\u{95b}—s"
  expect sheet.cells_marked(:erased).map(cell => sheet.cells[cell].glyph).join("") == "ay"
}

test "a saved page whose text has lost characters keeps each mark on its own letter" {
  saved = page_of("a \u{f001}re di\u{e000}e\u{1}r \u{378}x", marks: "xkk..kk.")
  sheet = saved.sheet() else panic("it has letters")
  expect sheet.cells.size == 8 and poem.text(sheet) == "re er"
}

// That page can't have every character. Each new Unicode gives a cell to some that had none, so
// before you change this number, see "Marks are saved by a cell's number" in README.md.
test "passages are cut by the Unicode tables that saved pages were cut by" {
  expect unicode.version == "17.0.0"
}

test "marks that don't match the text are read as far as they go" {
  expect page_of("abc", marks: "k?xkk").sheet()?.marks == [:kept, :undecided, :erased]
  expect page_of(" ").sheet() is none
}

test "a saved gap whose letters aren't kept is dropped, so it can't join them later" {
  seams: List<SavedSeam> = [SavedSeam { from: 0, to: 1, gap: :joined }]
  var sheet =
    page_of("a b", marks: each("k.", ".k"), seams: seams).sheet() else panic("it has letters")
  sheet.paint([0, 1], :kept)
  expect sheet.gap_between(0, 1) is :space
}
