import ./helpers { Sketch, marked, sketched }
import ./layout { Width }

test "ink carries on over a space, but not over a kept letter or a row's end" {
  sheet = marked("<the tide> [c]<ame in low and> slow")
  found = line_runs(Layout(sheet.cells, 20), sheet.cells_marked(:erased))
  expect found.map(run => (run.row, run.start, run.end)) == [(0, 0, 8), (0, 10, 20), (1, 0, 3)]
}

test "neighboring words need no thread, and distant ones get one" {
  sheet = marked("[the tide] came in low and [slow]")
  found = word_runs(Layout(sheet.cells, 20), sheet.cells_marked(:kept))
  expect found.size == 3 and thread(found) == "M112 66C112 69 112 67 112 70"
  wrapped = marked("the tide came in [low and] slow").cells_marked(:kept)
  expect thread(word_runs(Layout(sheet.cells, 20), wrapped)) == ""
}

test "at any width, runs cover the cells with their mark and no others" (
  sketches: List<Sketch>,
  width: Width,
) {
  sheet = sketched(sketches)
  layout = Layout(sheet.cells, width)
  inked = line_runs(layout, sheet.cells_marked(:erased))
  lit = word_runs(layout, sheet.cells_marked(:kept))
  for cell, spot in layout.spots {
    expect covers(inked, spot) == (sheet.marks[cell] is :erased)
    expect covers(lit, spot) == (sheet.marks[cell] is :kept)
    expect spot_at(F64(letter_x(spot)), F64(letter_y(spot))) == spot
  }
}

fn covers(found: [Run], spot: Spot) -> Bool {
  found.any(run => run.row == spot.row and run.start <= spot.column < run.end)
}
