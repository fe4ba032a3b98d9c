import ./helpers { Sketch, marked, sketched }

test "the poem is the kept letters, spaced as their words are" {
  expect text(marked("[The] <old> h[ear]t [s]t[ill] beats")) == "The ear sill"
  expect text(marked("nothing <is> kept")) == ""
}

test "punctuation stays with the letter that it touches" {
  expect text(marked("[sea]—[sky,] and [salt—air]")) == "sea sky, salt—air"
}

test "a new sentence or paragraph starts a new line" {
  expect text(marked("[one] two. [three] [four]\n\n[five]")) == "one\nthree four\nfive"
}

test "a join holds until something is kept inside it, and is forgotten with its letters" {
  var sheet = marked("[lo]ng a ne[ve]r")
  sheet.set_gap(1, 7, :joined)
  expect text(sheet) == "love"
  sheet.paint([4], :kept)
  expect text(sheet) == "lo a ve"
  sheet.paint([4], :undecided)
  expect text(sheet) == "love"
  sheet.paint([1], :erased)
  sheet.paint([1], :kept)
  expect text(sheet) == "lo ve"
}

test "a chosen line break outlasts a change to the word before it, but doesn't split a word" {
  var sheet = marked("[a] b h[ear]")
  sheet.set_gap(0, 3, :line_break)
  sheet.paint([1], :kept)
  expect text(sheet) == "a b\near"
  sheet.paint([2], :kept)
  expect text(sheet) == "a b hear"
}

test "a word's opening quotation mark stays with it, whatever gap was chosen before the word" {
  var sheet = marked("[a] “[b]")
  sheet.set_gap(0, 2, :space)
  sheet.paint([1], :kept)
  expect text(sheet) == "a “b"
}

test "blacking out the rest leaves the poem as it was" (sketches: List<Sketch>) {
  var sheet = sketched(sketches)
  before = text(sheet)
  sheet.black_out()
  expect text(sheet) == before and sheet.cells_marked(:undecided).is_empty()
}

test "whatever a gap is changed to, the same gaps are still there to press" (
  sketches: List<Sketch>,
  gap: Gap,
) {
  sheet = sketched(sketches)
  before = fragments(sheet)
  for i in 1..before.size {
    var changed = copy sheet
    changed.set_gap(before[i - 1].last, before[i].first, gap)
    expect fragments(changed).map(part => part.first) == before.map(part => part.first)
  }
}

test "the words and the fragments spell the same poem as the text" (sketches: List<Sketch>) {
  sheet = sketched(sketches)
  for parts in [words(sheet), fragments(sheet)] {
    expect parts.map(part => "{part.gap.text}{part.text}").join("") == text(sheet)
  }
}
