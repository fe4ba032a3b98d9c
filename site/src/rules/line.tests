import ./helpers { Sketch, marked, sketched }

test "the lines spell the poem" (sketches: List<Sketch>) {
  sheet = sketched(sketches)
  expect lines(sheet).map(line => line.text).join("\n") == poem.text(sheet)
  expect lines(sheet).all(line => not line.text.has('\n'))
}

// The verdict on the first line of `source`.
fn verdict_on(source: Str, sheet: Str) -> Verdict {
  Room(marked(sheet)).verdict(lines(marked(source))[0], marked(source))
}

test verdict_on {
  "[a] b [c]", "[a] <b> c"       => :free
  "[a] b [c]", "[a b c]"         => :already_kept
  "[a] b [c]", "a [b] <c>"       => :refused(:erased, 2)
  "[a,] b", "a<,> b"             => :refused(:erased, 1)
  "[a], [b]", "a[,] b"           => :refused(:jumps, 1)
  "[there]", "[the]re"           => :refused(:grows, 2)
  "[a the]re", "a [there]"       => :refused(:splits, 3)
  "the[re]", "[the]re"           => :refused(:rest_of_word, 3)
  "[well-known]", "[well-]known" => :free
  "[月の光]", "[月]の[光]"       => :free
}

test "a line takes nothing from inside a join, not even punctuation" {
  var sheet = marked("[lo]ng, a ne[ve]r")
  sheet.set_gap(1, 8, :joined)
  source = marked(each("long[,] a never", "long, [a] never"))
  expect Room(sheet).verdict(lines(source)[0], source) is :refused(:inside_join, _)
}

test "a line doesn't run two kept words together" {
  var source = marked("[lo]ng ne[ve]r [me]")
  source.set_gap(1, 6, :joined)
  expect Room(marked("[lo]ng ne[ve]r me")).verdict(lines(source)[0], source) == :refused(:grows, 1)
}

fn poem_after(source: Str, sheet: Str) -> Text {
  var taking = marked(sheet)
  _ = keep(edit taking, lines(marked(source))[0], marked(source))
  poem.text(taking)
}

test poem_after {
  "a [b c] d", "[a] b c [d]"           => "a\nb c\nd"
  "a [b c] d", "[a] b <c> [d]"         => "a d"
  "a [b] c", "a b c"                   => "b"
  "[cold sea], and", "cold [sea, and]" => "cold sea,\nand"
  "we [“]a [b]", "[we] “a b"           => "we\n“ b"
  "we “[a b]", "[we “a] b"             => "we\n“a b"
  "[well-known] x", "[well]-[known x]" => "well-known\nx"
}

test "a taken line has its own gaps, where the usual ones would differ" {
  var source = marked("[nowhere]. [So] [lo]ng ne[ve]r"), sheet = marked("nowhere. [So] long never")
  source.set_gap(2, 3, :space)
  source.set_gap(6, 8, :space)
  source.set_gap(11, 16, :joined)
  expect keep(edit sheet, lines(source)[0], source) and poem.text(sheet) == "now here So love"
}

test "a space that was chosen before the poem's first word shows again when a line comes before it" {
  source = marked("a [b] c")
  var sheet = marked("[a] b [c]")
  sheet.set_gap(0, 2, :space)
  sheet.paint([0], :undecided)
  expect keep(edit sheet, lines(source)[0], source) and poem.text(sheet) == "b c"
}

test "a gap that was chosen stays, at either end of the line or inside it" {
  source = marked("a [b c] d")
  var sheet = marked("[a b] c [d]")
  sheet.set_gap(0, 1, :space)
  sheet.set_gap(1, 3, :space)
  expect keep(edit sheet, lines(source)[0], source) and poem.text(sheet) == "a b c d"
  sheet = marked("[a] b [c] d")
  sheet.set_gap(0, 2, :line_break)
  expect keep(edit sheet, lines(source)[0], source) and poem.text(sheet) == "a\nb\nc"
}

test "a join that no longer shows doesn't stand in the way of the new line" {
  source = marked("lo a [b] ve")
  var sheet = marked("[lo] a b [ve]")
  sheet.set_gap(1, 4, :joined)
  sheet.paint([2], :kept)
  expect keep(edit sheet, lines(source)[0], source) and poem.text(sheet) == "lo a\nb\nve"
}

test "a line's stop doesn't break a join beyond the bracket that follows it" {
  source = marked("[月。]」海")
  var sheet = marked("月。[」海]")
  expect keep(edit sheet, lines(source)[0], source) and poem.text(sheet) == "月。\n」海"
}

// One cell of a generated passage, with its mark and any chosen gap in each of two drafts.
table Glyph | text: Str {
  letter    | "a"
  word      | " b"
  comma     | ","
  stop      | "."
  quote     | " “"
  wide      | "月"
  wide_stop | "。"
  bracket   | "」"
  dash      | "—"
}

type Chance = undecided | kept | kept_after(Gap) | erased | also_undecided
data Pair { glyph: Glyph, in_source: Chance, in_sheet: Chance }
type Pairs = List<Pair> where it.size <= 10

fn drawn(pairs: [Pair], chances: [Chance]) -> Sheet {
  var sheet = Sheet(passage.read(pairs.map(pair => pair.glyph.text).join("")))
  for cell, chance in chances {
    if chance is :erased { sheet.paint([cell], :erased) }
    if chance is :kept | :kept_after(_) { sheet.paint([cell], :kept) }
    if chance is :kept_after(gap) and sheet.kept_before(cell) is some(from) {
      sheet.set_gap(from, cell, gap)
    }
  }

  sheet
}

// The cells of each word of a poem. Each mark of punctuation and each wide letter is a word.
fn words_in(sheet: Sheet) -> List<List<Int>> {
  var words = List<List<Int>>(), last = ""
  for piece in poem.pieces(sheet) {
    if piece.gap is not :joined or not ["a", "b"].has(piece.glyph) or not ["a", "b"].has(last) {
      words.push([])
    }

    words[words.size - 1].push(piece.cell)
    last = piece.glyph
  }

  words
}

// The ticket's and the README's rules, one at a time.
fn may_take(cells: [Int], source: Sheet, sheet: Sheet) -> Bool {
  (kept, pieces) = (sheet.cells_marked(:kept), poem.pieces(sheet))
  added = cells.filter(cell => not kept.has(cell))
  needs_erased = cells.any(cell => sheet.marks[cell] is :erased)
  jumps = kept.any(cell => cells[0] < cell < cells[cells.size - 1] and not cells.has(cell))
  reshapes = words_in(sheet)
    .any(word => word.any(cell => cells.has(cell)) and not words_in(source).has(word))
  takes_rest =
    added.any(cell => kept.any(other => sheet.cells[other].word == sheet.cells[cell].word))
  enters_join = pieces.any(piece => {
    piece.gap is :joined
      and added.any(cell => (sheet.kept_before(piece.cell) else cell) < cell < piece.cell)
  })

  not (added.is_empty() or needs_erased or jumps or reshapes or takes_rest or enters_join)
}

fn gap_before(sheet: Sheet, cell: Int) -> Gap? {
  poem.pieces(sheet)
    .first_where(piece => piece.cell == cell and sheet.kept_before(cell) is not none)?.gap
}

test "each line is taken or refused as a slow model says" (pairs: Pairs) {
  source = drawn(pairs, pairs.map(pair => pair.in_source))
  before = drawn(pairs, pairs.map(pair => pair.in_sheet))
  for line in lines(source) {
    cells = source.cells_marked(:kept).filter(cell => line.first <= cell <= line.last)
    var after = copy before
    expect keep(edit after, line, source) == may_take(cells, source, before)
    if not may_take(cells, source, before) {
      expect after == before
      continue
    }

    expect after.marks == List.filled_by(pairs.size, cell => if cells.has(cell) {
      Mark.kept
    } else {
      before.marks[cell]
    })

    kept = after.cells_marked(:kept)
    unjoined = kept.filter(cell => gap_before(before, cell) != Gap.joined)
    edges = [
      unjoined.last_where(cell => cell <= line.first),
      unjoined.first_where(cell => cell > line.last),
    ]
    for cell in kept[1..] {
      expect gap_before(after, cell)
        == if before.seams.has(cell) or not unjoined.has(cell) {
          gap_before(before, cell)
        } else if edges.has(cell) {
          some(Gap.line_break)
        } else if cells.has(cell) {
          gap_before(source, cell)
        } else {
          gap_before(before, cell)
        }
    }
  }
}
