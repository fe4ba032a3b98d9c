// A line of one draft's poem, which another draft of the same passage may take.
import ./poem
import ./sheet { Sheet }

// It has the cells from `first` to `last` that its own draft keeps.
pub data Line { key first: Int, last: Int, text: Text }

pub fn Line.spans(self, cell: Int) -> Bool { @first <= cell <= @last }

pub fn lines(sheet: Sheet) -> List<Line> {
  var found = List<Line>()
  for piece in poem.pieces(sheet) {
    if found.is_empty() or piece.gap is :line_break {
      found.push(Line { first: piece.cell, last: piece.cell, text: piece.glyph })
    } else {
      edit line = found[found.size - 1]
      line.text.add("{piece.gap.text}{piece.glyph}")
      line.last = piece.cell
    }
  }

  found
}
