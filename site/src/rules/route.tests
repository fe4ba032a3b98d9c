import ./helpers { Sign, Sketch, marked, sketched }
import ./sheet { Sheet }
import ./wish { Wish }

// The passage with the route's cells in capitals, and without its spaces.
fn shown(text: Str, phrase: Str) -> Text {
  sheet = marked(text)
  route = cheapest(Remains(sheet), Wish(phrase).letters) else return "none"
  List
    .filled_by(sheet.cells.size, cell => {
      glyph = sheet.cells[cell].glyph
      lead = if sheet.cells[cell].lead is :space { " " } else { "" }
      "{lead}{if route.way.cells.has(cell) { glyph.upper_ascii() } else { glyph }}"
    })
    .join("")
}

test "a whole word beats part of one, which beats a stitched one" {
  expect shown("we art heart ear", "ear") == "we art heart EAR"
  expect shown("we art heart", "ear") == "we art hEARt"
  expect shown("we art", "ear") == "wE ARt"
}

test "a whole word wins even from the far end of the longest passage" {
  filler = "x ".repeat(max_cells - 11)
  expect shown("an ears {filler}ear", "an ear") == "AN ears {filler}EAR"
}

test "of two whole ways, the one with the shorter jump wins" {
  expect shown("the old grey sea, the sea", "the sea") == "the old grey sea, THE SEA"
}

test "one longer stitch beats two short ones" { expect shown("caaccb", "cacb") == "CAacCB" }

test "two words can come out of one, unless they stand whole somewhere" {
  expect shown("nowhere is it", "now here") == "NOWHERE is it"
  expect shown("nowhere now is here", "now here") == "nowhere NOW is HERE"
}

test "a ligature spells all of its letters or none, whichever side has it" {
  expect shown("The ﬁre", "fire") == "The ﬁRE" and shown("an oﬃce", "office") == "an OﬃCE"
  expect shown("The fire", "ﬁre") == "The FIRE" and shown("die Straße", "strasse") == "die STRAßE"
  expect shown("The [ﬁre] is", "fire is") == "The ﬁRE IS"
  expect shown("ﬁre", "ire") == "none" and shown("oﬁn", "of in") == "none"
}

test "erased letters are gone, and so is anything behind" {
  expect shown("s<e>a", "sea") == "none" and shown("sea the", "the sea") == "none"
}

test "a kept word can be part of the phrase, but can't be jumped, split, grown or shortened" {
  expect shown("dark night dark old [night,] falls", "dark night falls")
    == "dark night DARK old NIGHT, FALLS"
  expect shown("dark [night] falls", "dark falls") == "none"
  expect shown("[the]re", "there") == "none" and shown("[the]re", "the re") == "none"
  expect shown("[there]", "the") == "none" and shown("[there]", "the re") == "none"
}

// What follows is a slow model, which tries every list of cells and prices each by the rules.

fn is_joined(sheet: Sheet, from: Int?, to: Int?) -> Bool {
  (before, after) = (from else return false, to else return false)
  sheet.gap_between(before, after) is :joined
}

fn kept_before(sheet: Sheet, cell: Int) -> Int? {
  sheet.cells_marked(:kept).filter(other => other < cell).last()
}

fn kept_after(sheet: Sheet, cell: Int) -> Int? {
  sheet.cells_marked(:kept).filter(other => other > cell).first()
}

fn is_joined_letter(sheet: Sheet, from: Int?, to: Int?) -> Bool {
  is_joined(sheet, from, to) and [from, to].all(cell => sheet.cells[cell else 0].is_letter())
}

fn model_landing(sheet: Sheet, letter: Letter, cell: Int) -> Int? {
  if sheet.marks[cell] is :erased or sheet.cells[cell].key != letter.key { return none }
  (before, after) = (kept_before(sheet, cell), kept_after(sheet, cell))
  if sheet.is_kept(cell) {
    if letter.starts_word == is_joined_letter(sheet, before, cell) { return none }
    return if letter.ends_word == is_joined_letter(sheet, cell, after) { none } else { 0 }
  }

  word = passage.word_around(sheet.cells, cell)
  if word.cells().any(other => sheet.is_kept(other)) or is_joined(sheet, before, after) {
    return none
  }

  edges = [letter.starts_word and cell != word.start, letter.ends_word and cell != word.end - 1]
  edges.count(is_ragged => is_ragged) * ragged_edge + if letter.starts_word { new_word } else { 0 }
}

fn model_jump(sheet: Sheet, letter: Letter, from: Int, to: Int) -> Int? {
  jumped = sheet.cells_marked(:kept).filter(cell => from < cell < to)
  if jumped.any(cell => not letter.starts_word or sheet.cells[cell].is_letter()) { return none }
  is_same_word = sheet.cells[from].word == sheet.cells[to].word
  if letter.starts_word { return to - from - 1 }
  if sheet.is_kept(from) != sheet.is_kept(to) { return none }
  if sheet.is_kept(to) or (is_same_word and to == from + 1) {
    0
  } else {
    stitch + (to - from - 1) * flaw
  }
}

fn model_cheapest(sheet: Sheet, letters: [Letter], from: Int?) -> Int? {
  if letters.is_empty() { return 0 }
  var costs = List<Int>()
  for cell in (from else -1) + 1..sheet.cells.size {
    // The keys here are all ASCII, so a cell spells as many letters as its key has bytes.
    count = sheet.cells[cell].key.size
    if count == 0 or count > letters.size or letters[1..count].any(next => next.starts_word) {
      continue
    }

    key = letters[..count].map(part => part.key).join("")
    letter = Letter { ..letters[0], key, ends_word: letters[count - 1].ends_word }
    landing = model_landing(sheet, letter, cell) else continue
    jump = if from is some(start) {
      model_jump(sheet, letter, start, cell) else continue
    } else {
      0
    }

    rest = model_cheapest(sheet, letters[count..], cell) else continue
    costs.push(landing + jump + rest)
  }

  costs.min()
}

test "the route is as cheap as any, and is found whenever there's one" (
  sketches: List<Sketch>,
  first: Sign,
  others: [Sign?; 3],
) {
  sheet = sketched(sketches[..min(sketches.size, 24)])
  letters = Wish(first.text + others.map(sign => sign?.text else "").join("")).letters
  if letters.is_empty() { return }
  expect cheapest(Remains(sheet), letters)?.cost == model_cheapest(sheet, letters, none)
}

test "a route's price is that of its own cells, whatever tolls steered it" (
  sketches: List<Sketch>,
  first: Sign,
  others: [Sign?; 3],
  dear_cells: List<u8>,
) {
  sheet = sketched(sketches)
  letters = Wish(first.text + others.map(sign => sign?.text else "").join("")).letters
  tolls = Map.of(dear_cells, cell => (Int(cell % 16), 3 * flaw))
  Route { way, cost } = cheapest(Remains(sheet), letters, tolls: tolls) else return
  var price = 0
  for i, cell in way.cells {
    price += model_landing(sheet, way.letters[i], cell) else panic("it can't land there")
    if i > 0 {
      price += model_jump(sheet, way.letters[i], way.cells[i - 1], cell) else panic("it can't jump")
    }
  }

  expect cost == price
}
