// The poem that a sheet holds. It's never stored, but is read from the marks each time.
import ./sheet { Gap, Mark, Sheet }

// A kept cell, and the gap that comes before it.
pub data Piece { cell: Int, glyph: Text, gap: Gap }

// A run of pieces with no gap inside it. `first` and `last` are cells.
pub data Word { key first: Int, last: Int, text: Text, gap: Gap }

spec fn without_gaps(text: [u8]) -> [u8] { text.filter(byte => byte != ' ' and byte != '\n') }

spec fn kept_cells(sheet: Sheet) -> [Int] {
  range_list(0, sheet.marks.size).filter(cell => sheet.marks[cell] == Mark.kept)
}

// Apart from spaces and line breaks, the poem is exactly the kept cells, in the passage's order.
pub fn text(sheet: Sheet) -> Text {
  claim without_gaps(result)
    == kept_cells(sheet).flat_map(cell => without_gaps(sheet.cells[cell].glyph))

  var poem = ""
  for piece in pieces(sheet) {
    poem.add(piece.gap.text)
    poem.add(piece.glyph)
  }

  poem
}

pub fn words(sheet: Sheet) -> List<Word> { group(sheet, (_, piece) => piece.gap is :joined) }

// The words, cut wherever their letters didn't touch in the passage.
pub fn fragments(sheet: Sheet) -> List<Word> {
  group(sheet, (word, piece) => {
    touches = piece.cell == word.last + 1 and sheet.cells[piece.cell].lead is :nothing
    touches and piece.gap is :joined
  })
}

fn group(sheet: Sheet, continues: fn(Word, Piece) -> Bool) -> List<Word> {
  var found = List<Word>()
  for piece in pieces(sheet) {
    Piece { cell, glyph, gap } = piece
    if found.last() is some(last) and continues(last, piece) {
      edit word = found[found.size - 1]
      word.text.add(glyph)
      word.last = cell
    } else {
      found.push(Word { first: cell, last: cell, text: glyph, gap })
    }
  }

  found
}

pub fn pieces(sheet: Sheet) -> List<Piece> {
  claim result.map(piece => piece.cell) == kept_cells(sheet)
  claim every piece in result { piece.glyph == sheet.cells[piece.cell].glyph }

  kept = sheet.cells_marked(:kept)
  List.filled_by(kept.size, i => Piece {
    cell: kept[i],
    glyph: sheet.cells[kept[i]].glyph,
    gap: if i == 0 { :joined } else { sheet.gap_between(kept[i - 1], kept[i]) },
  })
}
