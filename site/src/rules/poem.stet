// The poem that a sheet holds. It's never stored, but is read from the marks each time.
import ./kept_words { are_joined, is_open }
import ./sheet { Gap, Mark, Sheet }

// A kept cell, and the gap that comes before it.
pub data Piece { cell: Int, glyph: Text, gap: Gap }

// A run of pieces with no gap inside it. `first` and `last` are cells.
pub data Word { key first: Int, last: Int, text: Text, gap: Gap }

spec fn without_gaps(text: [u8]) -> [u8] { text.filter(byte => byte != ' ' and byte != '\n') }

spec fn kept_cells(sheet: Sheet) -> [Int] {
  range_list(0, sheet.marks.size).filter(cell => sheet.marks[cell] == Mark.kept)
}

// Apart from spaces and line breaks, the poem is exactly the kept cells, in the passage's order.
pub fn text(sheet: Sheet) -> Text {
  claim without_gaps(result)
    == kept_cells(sheet).flat_map(cell => without_gaps(sheet.cells[cell].glyph))
  claim result == pieces(sheet).flat_map(piece => piece.gap.text + piece.glyph)

  var poem = ""
  for piece in pieces(sheet) {
    poem.add(piece.gap.text)
    poem.add(piece.glyph)
  }

  poem
}

pub fn on_one_line(sheet: Sheet) -> Text { text(sheet).replace("\n", " / ") }

pub fn words(sheet: Sheet) -> List<Word> {
  claim if text(sheet) returns poem { spelling(result) == poem }
  claim has_true_gaps(result, sheet) and has_true_spans(result, sheet)

  group(sheet, (_, _) => true)
}

// The words, cut wherever their letters didn't touch in the passage, between a pause and a letter,
// and at any join that the poet chose, so that she can change it again. The screen draws these.
pub fn fragments(sheet: Sheet) -> List<Word> {
  claim if text(sheet) returns poem { spelling(result) == poem }
  claim has_true_gaps(result, sheet)

  group(sheet, (word, piece) => {
    sheet.are_touching(word.last, piece.cell)
      and not sheet.is_pause(word.last, piece.cell)
      and sheet.seams.get(piece.cell)?.from != some(word.last)
  })
}

spec fn spelling(found: [Word]) -> [u8] { found.flat_map(word => word.gap.text + word.text) }

// Each gap is the one between two neighboring kept cells, so pressing it changes that gap.
pub spec fn has_true_gaps(found: [Word], sheet: Sheet) -> Bool {
  (found.is_empty() or found[0].gap is :joined) and every i in 1..found.size {
    sheet.are_neighbors(found[i - 1].last, found[i].first)
      and found[i].gap == sheet.gap_between(found[i - 1].last, found[i].first)
  }
}

// No kept cell comes before the first word or after the last.
pub spec fn has_true_spans(found: [Word], sheet: Sheet) -> Bool {
  (every word in found { is_true_span(word, sheet) }) and every cell in 0..sheet.marks.size {
    if sheet.is_kept(cell) {
      found.size > 0 and found[0].first <= cell <= found[found.size - 1].last
    }
  }
}

// It runs from one kept cell to another, over nothing that a suggestion could use.
pub spec fn is_true_span(word: Word, sheet: Sheet) -> Bool {
  word.first <= word.last
    and sheet.is_kept(word.first)
    and sheet.is_kept(word.last)
    and every cell in word.first..word.last + 1 { not is_open(sheet, cell) }
}

// A piece that's joined to the word before it becomes part of that word, if `continues` agrees.
fn group(sheet: Sheet, continues: fn(Word, Piece) -> Bool) -> List<Word> {
  claim if text(sheet) returns poem { spelling(result) == poem }
  claim has_true_gaps(result, sheet) and has_true_spans(result, sheet)

  all = pieces(sheet)
  var found = List<Word>()
  for at, piece in all {
    invariant spelling(found) == all[..at].flat_map(done => done.gap.text + done.glyph)
    invariant found.is_empty() == (at == 0)
    invariant at == 0 or found[found.size - 1].last == all[at - 1].cell
    invariant has_true_gaps(found, sheet)
    invariant at == 0 or found[0].first == all[0].cell
    invariant every word in found { is_true_span(word, sheet) }

    Piece { cell, glyph, gap } = piece
    if gap is :joined and found.last() is some(last) and continues(last, piece) {
      prove are_joined(sheet, last.last, cell)
      edit word = found[found.size - 1]
      word.text.add(glyph)
      word.last = cell
    } else {
      found.push(Word { first: cell, last: cell, text: glyph, gap })
    }
  }

  found
}

pub fn pieces(sheet: Sheet) -> List<Piece> {
  claim result.map(piece => piece.cell) == kept_cells(sheet)
  claim every piece in result { piece.glyph == sheet.cells[piece.cell].glyph }
  claim if result.first() is some(first) { first.gap is :joined }
  claim every i in 1..result.size {
    sheet.are_neighbors(result[i - 1].cell, result[i].cell)
      and result[i].gap == sheet.gap_between(result[i - 1].cell, result[i].cell)
  }

  kept = sheet.cells_marked(:kept)
  List.filled_by(kept.size, i => Piece {
    cell: kept[i],
    glyph: sheet.cells[kept[i]].glyph,
    gap: if i == 0 { :joined } else { sheet.gap_between(kept[i - 1], kept[i]) },
  })
}
