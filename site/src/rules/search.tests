import unicode

import ./helpers { Sign, Sketch, marked, sketched }
import ./poem
import ./sheet { Mark }

fn listed(text: Str, phrase: Str) -> List<Text> {
  sheet = marked(text)
  ways(sheet, Wish(phrase)).map(found => {
    "{found.spelling(sheet)} at {found.cells[0]}, {found.cut(sheet).name}"
  })
}

// The poem's words as a reader would see them, with no case, ligatures or punctuation.
fn poem_words(sheet: Sheet) -> List<Text> { Wish(plain(poem.text(sheet))).words }

fn plain(text: Str) -> Text { text.lower_ascii().replace("æ", "ae") }

test "the ways are different, and go from whole words to stitched ones" {
  expect listed("we art. Heart. Ear, ear", "ear")
    == ["Ear at 12, whole", "ear at 16, whole", "ear at 7, inside", "e·ar at 1, stitched"]
}

test "no more than six ways are offered" { expect listed("so ".repeat(20), "so").size == 6 }

test "a shredded way is offered only when there's nothing much better" {
  expect listed("xsx xtx xax xrx", "star") == ["s·t·a·r at 1, stitched"]
  expect listed("xsx xtx xax xrx, star", "star") == ["star at 13, whole"]
}

test "a way that adds nothing isn't offered" {
  expect listed("[sea] sea", "sea") == ["sea at 3, whole"]
  expect listed("[sea]", "sea").is_empty()
    and setback(marked("[sea]"), Wish("sea")) == :already_kept
}

test "a kept word in Hindi or Korean doesn't grow into another" {
  (text, phrase) = each(("[का]म", "म"), ("[사랑]해", "해"))
  expect listed(text, phrase).is_empty()
}

test "the word with the accents that were typed comes first, and the other is still listed" {
  text = "Le pain ou le vin, mais où est la mer ?"
  expect listed(text, each("où", "OÙ", "ou\u{300}")) == ["où at 18, whole", "ou at 6, whole"]
  expect listed(text, "ou") == ["ou at 6, whole", "où at 18, whole"]
  expect listed(text.replace("où", "<où>"), "où") == ["ou at 6, whole"]
}

test "each of two words that differ by an accent finds its own" {
  text = "Si él no viene, el río sí viene"
  expect listed(text, "el")[0] == "el at 12, whole" and listed(text, "sí")[0] == "sí at 17, whole"
  expect listed("resume resumé résumé", "résumé")
    == ["résumé at 12, whole", "resumé at 6, whole", "resume at 0, whole"]
}

test "the right accents win over a kept word, a crowd of others and the longest jump" {
  expect listed("[ou] [mer] où mer", "où mer")[0] == "où mer at 5, whole"
  expect listed("ou ".repeat(50) + "où où", "où")[..3]
    == ["où at 100, whole", "où at 102, whole", "ou at 0, whole"]
  expect listed("où {"x ".repeat(passage.max_cells - 7)}ou mer", "où mer")[0]
    == "où mer at 0, whole"
}

test "the word with the fewest wrong accents isn't lost to a stitch that has none" {
  expect listed("éé ".repeat(20) + "ex ée", "ee")[0] == "ée at 42, whole"
}

test "whole words beat pieces, whatever their accents" {
  expect listed("a calm fire in the café", "cafe")[0] == "café at 14, whole"
  phrase = "é".repeat(120)
  expect listed("x{phrase} {"e".repeat(120)} x{phrase}", phrase)[0].ends_with("e at 121, whole")
}

test "among pieces, a short jump still counts and an accent doesn't" {
  expect listed("xoù xou mer", "où mer")[0] == "ou mer at 4, inside"
}

test "case, a ligature and the shape of an apostrophe aren't accents" {
  (printed, typed) = each(
    ("ﬁn", "fin"),
    ("coeur", "cœur"),
    ("Straße", "STRASSE"),
    ("ǽ", "aé"),
    ("ΟΔΌΣ", "οδός"),
    ("l’eau", "l'eau"),
  )
  expect listed("{printed} {typed}", typed)[0] == "{printed} at 0, whole"
  expect listed("{typed} {printed}", printed)[0] == "{typed} at 0, whole"
}

test "an st ligature spells both of its letters or neither, and stays as it is in the poem" {
  st = each("ﬆ", "ﬅ")
  var sheet = marked("the la{st} {st}ar")
  best = ways(sheet, Wish("last star")).first() else panic("it's standing there")
  expect best.cut(sheet) is :whole and way.keep(edit sheet, best)
  expect poem.text(sheet) == "la{st} {st}ar"
  expect listed("{st}ar", "tar").is_empty() and listed("star", "{st}ar") == ["star at 0, whole"]
}

test "a word is found whether the passage or the wish has it decomposed" {
  forms = each(
    ["風がふく", "風か\u{3099}ふく"],
    ["바다", "\u{1107}\u{1161}\u{1103}\u{1161}"],
    ["\u{95b}रा", "\u{91c}\u{93c}रा"],
  )
  printed = each(0, 1)
  expect listed(forms[printed], forms[1 - printed]) == ["{forms[printed]} at 0, whole"]
}

test "in either form, か isn't が, and a Korean syllable matches only whole" {
  (text, phrase) = each(("風がふく", "か"), ("風かふく", "が"), ("바람", "바라"), ("바라", "바람"))
  for printed in [unicode.nfc(text), unicode.nfd(text)] {
    for typed in [unicode.nfc(phrase), unicode.nfd(phrase)] {
      expect listed(printed, typed).is_empty()
    }
  }
}

// This is none if the wish isn't found at all.
fn wrong_accents_in(text: Str, phrase: Str) -> Int? {
  sheet = marked(text)
  ways(sheet, Wish(phrase)).first()?.wrong_accents(sheet)
}

test "any letter has the same accents in lower case or in parts, and one more is a wrong one" {
  set_time_limit(120s)
  for code in 0..0x20000 {
    char = Char.of(code) else continue
    letter = "{char}"

    // Unicode counts Hawaiian's ʻ as a letter, but it's looked for as an apostrophe.
    if not unicode.is_letter(char) or letter == "ʻ" { continue }
    expect wrong_accents_in(unicode.lower(letter), letter) is none | some(0)
    expect wrong_accents_in(unicode.nfd(letter), letter) is none | some(0)
    expect wrong_accents_in("{letter}\u{30b}", letter) is none | some(1)
    expect wrong_accents_in(letter, "{letter}\u{30b}") is none | some(1)
  }
}

fn expect_found_whole(printed: Str, typed: Str) {
  expect listed(printed, typed) == ["{printed} at 0, whole"]
    and wrong_accents_in(printed, typed) == 0
}

test "every letter is found as each of its forms, whichever of them the passage has" {
  set_time_limit(120s)
  for code in 0..0x30000 {
    char = Char.of(code) else continue
    if not unicode.is_letter(char) or unicode.nfd("{char}") == "{char}" { continue }

    // The second word has two accents, which its other forms put in the other order.
    for word in ["{char}{char}", "{char}\u{301}\u{323}"] {
      for other in [unicode.nfd(word), unicode.nfc(word)] {
        expect_found_whole(word, other)
        expect_found_whole(other, word)
      }
    }
  }
}

test "every Latin or Armenian ligature spells its letters, in the passage or in the wish" {
  for char in "ﬀﬁﬂﬃﬄﬅﬆĳĲǆǉǌǳևﬓﬔﬕﬖﬗ".chars {
    for word in ["{char}", "a{char}\u{301}a"] {
      expect_found_whole(word, unicode.nfkc(word))
      expect_found_whole(unicode.nfkc(word), word)
    }
  }
}

test "the start of a phrase that can't be found has the right accents too" {
  expect setback(marked("ou où la"), Wish("où mer")) is :stuck(1, some(Way { cells: [2, 3], .. }))
}

test "a phrase that can't be found says how far it got" {
  sheet = marked("the sea <is> calm")
  expect setback(sheet, Wish("the sea is calm")) is :stuck(2, some(_))
  expect setback(sheet, Wish("wind at sea")) == :stuck(0, none)
  expect ways(sheet, Wish("?!")).is_empty()
}

test "keeping any suggestion puts the phrase in the poem, and leaves its other words alone" (
  sketches: List<Sketch>,
  first: Sign,
  others: [Sign?; 3],
) {
  sheet = sketched(sketches)
  phrase = first.text + others.map(sign => sign?.text else "").join("")
  wish = Wish(phrase)
  for found in ways(sheet, wish) {
    var before = copy sheet, after = copy sheet, kept = copy sheet
    expect way.keep(edit kept, found)

    // These two are the old poem with only what's on one side of the way.
    cells = sheet.cells_marked(:kept)
    before.paint(cells.filter(cell => cell >= found.cells[0]), :erased)
    after.paint(cells.filter(cell => cell <= found.cells[found.cells.size - 1]), :erased)
    expect poem_words(kept) == poem_words(before) + Wish(plain(phrase)).words + poem_words(after)
    expect is_subsequence(poem_words(sheet), poem_words(kept))
  }
}

test "the best way comes first, and a phrase with none is given the true reason" (
  sketches: List<Sketch>,
  first: Sign,
  others: [Sign?; 3],
) {
  sheet = sketched(sketches)
  phrase = first.text + others.map(sign => sign?.text else "").join("")
  wish = Wish(phrase)
  if wish.letters.is_empty() { return }
  if ways(sheet, wish).first() is some(found) {
    best = route.cheapest(Remains(sheet), wish.letters) else panic("there is a way")
    expect best.way.is_already_kept(sheet)
      or propose(sheet, Remains(sheet), wish.letters, most_rounds)
        .has(Route { way: found, cost: best.cost })
    return
  }

  words = Wish(plain(phrase)).words
  match setback(sheet, wish) {
    :already_kept => expect " {poem_words(sheet).join(" ")} ".contains(" {words.join(" ")} ")
    :stuck(count, start) => {
      expect (start?.letters.count(letter => letter.starts_word) else 0) == count
      expect route.cheapest(Remains(sheet), Wish(words[..count + 1].join(" ")).letters) is none
    }
  }
}

fn is_subsequence(part: [Text], whole: [Text]) -> Bool {
  var matched = 0
  for word in whole {
    if part.get(matched) == some(word) { matched += 1 }
  }

  matched == part.size
}

// What follows is a slow model of wishes for whole words, which tries every choice of words.
// `letters` has a capital for each letter with an accent, and `plain` is what a wish finds it by.
table Word    | text: Str   | plain: Str | letters: Str {
  ou          | "ou"        | "ou"       | "ou"
  ou_grave    | "OÙ"        | "ou"       | "oU"
  ou_parted   | "ou\u{300}" | "ou"       | "oU"
  ou_both     | "øù"        | "ou"       | "OU"
  oeuf        | "Œuf"       | "oeuf"     | "oeuf"
  oeuf_parted | "oeuf"      | "oeuf"     | "oeuf"
  oeuf_grave  | "œùf"       | "oeuf"     | "oeUf"
  oeuf_both   | "øéuf"      | "oeuf"     | "OEuf"
}

data Placed { word: Word, mark: Mark, is_left_alone: Bool, is_far: Bool }
type Placings = List<Placed> where it.size <= 12
type Phrase = List<Word> where 1 <= it.size <= 3

fn Placed.has(self, mark: Mark) -> Bool { not @is_left_alone and @mark == mark }

// The cells of each word. A word that's far comes after a long row of dots.
fn laid_out(page: [Placed]) -> (Sheet, List<List<Int>>) {
  var text = "", cells = List<List<Int>>()
  for placed in page {
    if placed.is_far { text.add(".".repeat(400)) }
    start = passage.read(text).size
    text.add("{placed.word.text} ")
    cells.push(Span { start, end: passage.read(text).size }.cells())
  }

  var sheet = Sheet(passage.read(text))
  for i, placed in page {
    if not placed.is_left_alone { sheet.paint(cells[i], placed.mark) }
  }

  (sheet, cells)
}

// Each list of places in `page` whose words are the phrase's, with no kept word passed over.
fn choices(page: [Placed], phrase: [Word]) -> List<List<Int>> {
  last = phrase.last() else return [[]]
  var found = List<List<Int>>()
  for start in choices(page, phrase[..phrase.size - 1]) {
    for at in (start.last() else -1) + 1..page.size {
      if page[at].word.plain == last.plain and not page[at].has(:erased) {
        found.push(start + [at])
      }

      if not start.is_empty() and page[at].has(:kept) { break }
    }
  }

  found
}

// The letters whose accents differ, and then the jumps, where a kept word is worth 300 cells.
fn model_rank(page: [Placed], cells: [List<Int>], phrase: [Word], choice: [Int]) -> (Int, Int) {
  var accents = 0, distance = 0
  for i, at in choice {
    for place, letter in phrase[i].letters.bytes {
      if letter != page[at].word.letters[place] { accents += 1 }
    }

    if not page[at].has(:kept) { distance += 300 }
    if i > 0 {
      distance += cells[at][0] - cells[choice[i - 1]][0] - cells[choice[i - 1]].size
    }
  }

  (accents, distance)
}

// A way that's made of pieces isn't among the choices, and ranks below them all.
fn rank_of(way: Way, page: [Placed], cells: [List<Int>], phrase: [Word]) -> (Int, Int) {
  choice = choices(page, phrase).first_where(other => other.flat_map(at => cells[at]) == way.cells)
  model_rank(page, cells, phrase, choice else return (Int.max_value(), 0))
}

test "whole words come first, by how few of their accents differ, and only then by their jumps" (
  page: Placings,
  phrase: Phrase,
) {
  (sheet, cells) = laid_out(page)
  all = choices(page, phrase)
  in_poem = all.filter(choice => choice.all(at => page[at].has(:kept)))

  // Where the poem has the phrase already, the search looks elsewhere than at those words.
  var rivals = List<(Int, Int)>()
  for choice in all {
    rank = model_rank(page, cells, phrase, choice)
    overlaps = in_poem.filter(kept => kept.any(at => choice.has(at)))
    if overlaps.all(kept => rank < model_rank(page, cells, phrase, kept)) { rivals.push(rank) }
  }

  typed = phrase.map(word => word.text).join(" ")
  ranks = ways(sheet, Wish(typed)).map(found => rank_of(found, page, cells, phrase))
  expect ranks == ranks.sorted()
  expect rivals.all(rival => ranks[0] <= rival)

  // A longer phrase that gets stuck lights the best way to its start.
  if all.is_empty() { return }
  :stuck(_, some(start)) = setback(sheet, Wish("{typed} z")) else panic("its start can be found")
  expect rank_of(start, page, cells, phrase)
    == all.map(choice => model_rank(page, cells, phrase, choice)).min()
}
