import ./helpers { Sketch, sketched }

fn page_of(text: Str) -> SavedPage { SavedPage { id: "a", source: "", text, width: 40 } }

test "a sheet comes back from JSON just as it was" (sketches: List<Sketch>) {
  sheet = sketched(sketches)
  if not sheet.cells.any(cell => cell.is_letter()) { return }
  saved = page_of(sketches.map(sketch => sketch.sign.text).join("")).with_marks_of(sheet)
  expect json.decode<SavedPage>(json.encode(saved)).sheet() == sheet
}

test "marks that don't match the text are read as far as they go" {
  expect SavedPage { ..page_of("abc"), marks: "k?xkk" }.sheet()?.marks
    == [:kept, :undecided, :erased]
  expect page_of(" ").sheet() is none
}

test "a passage needs a letter, and has a limit that leaves out white space" {
  expect checked_cells("… !") fails Refusal.empty
  expect checked_cells("a ".repeat(6000)).size == 6000
  expect checked_cells("a ".repeat(6001)) fails Refusal.too_long
}

test "a saved gap whose letters aren't kept is dropped, so it can't join them later" {
  seams: List<SavedSeam> = [SavedSeam { from: 0, to: 1, gap: :joined }]
  var sheet = SavedPage { ..page_of("a b"), marks: each("k.", ".k"), seams }.sheet()
    else panic("it has letters")
  sheet.paint([0, 1], :kept)
  expect sheet.gap_between(0, 1) is :space
}
