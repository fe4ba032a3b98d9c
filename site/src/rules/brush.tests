import ./helpers { marked }

// At a width of 20, this has the rows "the tide came in low", "and slow", "" and "at dusk".
const tide = "the [tide] came in low and slow\n\nat dusk"

fn swept(brush: Brush, from: (Int, Int), to: (Int, Int)) -> Text {
  sheet = marked(tide)
  (start, end) = (Spot { row: from.0, column: from.1 }, Spot { row: to.0, column: to.1 })
  cells = brush.sweeps(sheet, Layout(sheet.cells, 20), start, end)
  cells.sorted().map(cell => sheet.cells[cell].glyph).join("")
}

test "a quick drag misses nothing on its way, in either direction" {
  brush = Brush { mark: :kept, reach: :letter }
  expect swept(brush, (0, 1), (0, 10)) == "hetideca"
  expect swept(brush, (0, 10), (0, 1)) == "hetideca"
  expect swept(brush, (0, 0), (3, 0)) == "taa"
}

test "the word brush takes each word that it touches" {
  expect swept(Brush { mark: :erased, reach: :word }, (0, 7), (0, 9)) == "tidecame"
}

test "a space or the margin has nothing to paint" {
  brush = Brush { mark: :kept, reach: :word }
  expect swept(brush, (0, 3), (0, 3)) == "" and swept(brush, (-1, -2), (5, -2)) == ""
}

test "the line brush works from the margin, and erases round kept letters" {
  expect swept(Brush { mark: :erased, reach: :line }, (0, -2), (1, -2)) == "thecameinlowandslow"
  expect swept(Brush { mark: :undecided, reach: :line }, (0, 3), (0, 3)) == "thetidecameinlow"
}

test "up and down keep to a column where they can, and stop at the ends" {
  layout = Layout(marked(tide).cells, 20)
  expect cell_in_next_row(layout, 1, true) == 17
  expect cell_in_next_row(layout, 15, true) == 22
  expect cell_in_next_row(layout, 17, true) == 24
  expect cell_in_next_row(layout, 24, false) == 17
  expect cell_in_next_row(layout, 1, false) == 1 and cell_in_next_row(layout, 24, true) == 24
}
