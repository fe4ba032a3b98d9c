fn rows_of(text: Str, width: Width) -> List<Text> {
  cells = passage.read(text)
  layout = Layout(cells, width)
  List.filled_by(layout.row_count(), row => {
    glyphs = List.filled_by(width, column => {
      cell = layout.cell_at(Spot { row, column }) else return " "
      cells[cell].glyph
    })

    glyphs.join("").trim_end()
  })
}

test "a word that just fits stays, and one that doesn't moves down with its comma" {
  expect rows_of("the tide came in low and slow", 20) == ["the tide came in low", "and slow"]
  expect rows_of("the tide came in low, and slow", 20) == ["the tide came in", "low, and slow"]
}

test "paragraphs have an empty row between them" {
  expect rows_of("one\n\ntwo", 20) == ["one", "", "two"]
}

test "a word that's longer than a row is cut" {
  expect rows_of("a {"b".repeat(25)} c", 20) == ["a {"b".repeat(18)}", "{"b".repeat(7)} c"]
}

test "an empty passage has no rows" { expect rows_of("", 20).is_empty() }
