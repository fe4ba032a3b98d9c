import ./helpers { Sketch, marked, sketched }
import ./passage

test "the poem is the kept letters, spaced as their words are" {
  expect text(marked("[The] <old> h[ear]t [s]t[ill] beats")) == "The ear sill"
  expect text(marked("nothing <is> kept")) == ""
}

test "punctuation stays with the letter that it touches" {
  expect text(marked("[sea]—[sky,] and [salt—air]")) == "sea sky, salt—air"
}

test "a new sentence or paragraph starts a new line" {
  expect text(marked("[one] two. [three] [four]\n\n[five]")) == "one\nthree four\nfive"
}

test "a straight quotation mark stays with a 。 only if it closes something" {
  expect text(marked(`[他说："走。"她笑了。"好。"完]`)) == "他说：\"走。\"\n她笑了。\n\"好。\"\n完"
  expect text(marked(`[走。" 她]`)) == "走。\"\n她"
}

test "a gap that was chosen before a 。 was kept still wins, and Mr. is taken for a sentence's end" {
  var sheet = marked("[月]。[海]")
  sheet.set_gap(0, 2, :space)
  sheet.paint([1], :kept)
  expect text(sheet) == "月。 海"
  expect text(marked("[Ask Mr. Smith]")) == "Ask Mr.\nSmith"
}

test "a new line that was chosen before a dash was kept still wins, but a space doesn't" {
  (gap, wanted) = each((Gap.line_break, "sea—\nsky"), (Gap.space, "sea—sky"))
  var sheet = marked("[sea]—[sky]")
  sheet.set_gap(2, 4, gap)
  sheet.paint([3], :kept)
  expect text(sheet) == wanted
}

test "a join holds until something is kept inside it, and is forgotten with its letters" {
  var sheet = marked("[lo]ng a ne[ve]r")
  sheet.set_gap(1, 7, :joined)
  expect text(sheet) == "love"
  sheet.paint([4], :kept)
  expect text(sheet) == "lo a ve"
  sheet.paint([4], :undecided)
  expect text(sheet) == "love"
  sheet.paint([1], :erased)
  sheet.paint([1], :kept)
  expect text(sheet) == "lo ve"
}

test "a chosen line break outlasts a change to the word before it, but doesn't split a word" {
  var sheet = marked("[a] b h[ear]")
  sheet.set_gap(0, 3, :line_break)
  sheet.paint([1], :kept)
  expect text(sheet) == "a b\near"
  sheet.paint([2], :kept)
  expect text(sheet) == "a b hear"
}

test "a word's opening quotation mark stays with it, whatever gap was chosen before the word" {
  var sheet = marked("[a] “[b]")
  sheet.set_gap(0, 2, :space)
  sheet.paint([1], :kept)
  expect text(sheet) == "a “b"
}

test "blacking out the rest leaves the poem as it was" (sketches: List<Sketch>) {
  var sheet = sketched(sketches)
  before = text(sheet)
  sheet.black_out()
  expect text(sheet) == before and sheet.cells_marked(:undecided).is_empty()
}

test "whatever a gap is changed to, the same gaps are still there to press" (
  sketches: List<Sketch>,
  gap: Gap,
) {
  sheet = sketched(sketches)
  before = fragments(sheet)
  for i in 1..before.size {
    var changed = copy sheet
    changed.set_gap(before[i - 1].last, before[i].first, gap)
    expect fragments(changed).map(part => part.first) == before.map(part => part.first)
  }
}

test "the words and the fragments spell the same poem as the text" (sketches: List<Sketch>) {
  sheet = sketched(sketches)
  for parts in [words(sheet), fragments(sheet)] {
    expect parts.map(part => "{part.gap.text}{part.text}").join("") == text(sheet)
  }
}

// What follows is a slow model of the gaps round signs, for a poet who hasn't chosen any.
type Kind = letter | stop | closer | pause | other

table Part    | text: Str | kind: Kind {
  latin       | "a"       | :letter
  ideograph   | "月"      | :letter
  full_stop   | "。"      | :stop
  exclamation | "！"      | :stop
  question    | "？"      | :stop
  bracket     | "」"      | :closer
  quote       | "”"       | :closer
  parenthesis | ")"       | :closer
  dash        | "—"       | :pause
  comma       | "，"      | :pause
  list_comma  | "、"      | :pause
  opener      | "「"      | :other
  open_quote  | "“"       | :other
  hyphen      | "-"       | :other
  period      | "."       | :other
}

// A cell is kept unless both of `is_skipped` are true, and likewise for a space before it.
data Placed { part: Part, is_spaced: [Bool; 2], is_skipped: [Bool; 2] }

// The gap that can be pressed before each kept cell, if there is one.
fn model_gaps(page: [Placed], cells: [passage.Cell]) -> List<(Int, Gap)> {
  var gaps = List<(Int, Gap)>(), is_line_due = false
  var last: Int? = none
  for to, placed in page {
    if not placed.is_skipped.has(false) { continue }
    kind = placed.part.kind
    touches = last == some(to - 1) and placed.is_spaced.has(false)
    trails = is_line_due and touches and kind is :stop | :closer
    if last is some(from) and not trails {
      if is_line_due {
        gaps.push((to, :line_break))
      } else if touches {
        if page[from].part.kind is :pause and kind is :letter { gaps.push((to, :joined)) }
      } else if cells[from].word == cells[to].word {
        gaps.push((to, :joined))
      } else {
        gaps.push((to, if cells[from].clause == cells[to].clause { :space } else { :line_break }))
      }
    }

    is_line_due = kind is :stop or trails
    last = to
  }

  gaps
}

test "whatever signs are kept, the gaps to press are a slow model's, and a chosen one wins" (
  page: List<Placed>,
  chosen: Gap,
) {
  prose =
    page.map(it => if it.is_spaced.has(false) { Text(it.part.text) } else { " {it.part.text}" })
  var sheet = Sheet(passage.read(prose.join("")))
  for cell, placed in page {
    if placed.is_skipped.has(false) { sheet.paint([cell], :kept) }
  }

  parts = fragments(sheet)
  wanted = model_gaps(page, sheet.cells)
  expect parts[min(1, parts.size)..].map(part => (part.first, part.gap)) == wanted
  for i in 1..parts.size {
    var changed = copy sheet
    changed.set_gap(parts[i - 1].last, parts[i].first, chosen)
    expect fragments(changed)[1..].map(part => (part.first, part.gap))
      == wanted.map(((to, gap)) => (to, if to == parts[i].first { chosen } else { gap }))
  }
}
