import ./helpers { marked }
import ./poem
import ./wish { Wish }

fn way_of(phrase: Str, cells: [Int]) -> Way { Way { letters: Wish(phrase).letters, cells } }

test "a word that's stitched from two reads as one, and a phrase stays on one line" {
  var sheet = marked("Long. Never, me")
  expect keep(edit sheet, way_of("LOVE, me!", [0, 1, 7, 8, 11, 12]))
  expect poem.text(sheet) == "Love me"
}

test "a way is refused if it's erased, misspelled, backward or round a kept letter" {
  sheet = marked("a <b> [c] d a")
  expect way_of("a c d", [0, 2, 3]).fits(sheet)
  expect not way_of("a b", [0, 1]).fits(sheet)
  expect not way_of("a", [3]).fits(sheet)
  expect not way_of("a d", [4, 3]).fits(sheet)
  expect not way_of("a d", [0, 3]).fits(sheet)
  expect not way_of("", []).fits(sheet)
}

test "a way that would grow a kept word, or split a joined one, is refused" {
  var grown = marked("[the]re")
  expect not keep(edit grown, way_of("re", [3, 4])) and poem.text(grown) == "the"
  expect not keep(edit grown, way_of("there", [0, 1, 2, 3, 4]))
  var split = marked("[lo]ng a ne[ve]r")
  split.set_gap(1, 7, :joined)
  expect not keep(edit split, way_of("a", [4])) and poem.text(split) == "love"
}

test "a way is refused if the poem wouldn't read as the phrase does" {
  expect not way_of("out the", [0, 1, 2, 3, 4, 5]).fits(marked("out [there]"))
  expect not way_of("love", [0, 1, 2, 3]).fits(marked("[lo] ve"))
  expect not way_of("love", [0, 1, 3, 4]).fits(marked("lo[,] ve"))
  expect way_of("lo ve", [0, 1, 3, 4]).fits(marked("lo[,] ve"))
}

test "wide letters that are typed together don't run an ordinary word into a kept one" {
  var sheet = marked("[a] b")
  expect keep(edit sheet, way_of("ａｂ", [0, 1])) and poem.text(sheet) == "a b"
}

test "wide letters that are typed together are joined, with a gap to press only where they jump" {
  var sheet = marked("月の青い光")
  expect keep(edit sheet, way_of("月の光", [0, 1, 4])) and poem.text(sheet) == "月の光"
  expect poem.fragments(sheet).map(part => part.text) == ["月の", "光"]
}

test "a line break that was chosen before a wide letter outlasts keeping the one next to it" {
  var sheet = marked("[月]の[光]")
  sheet.set_gap(0, 2, :line_break)
  expect keep(edit sheet, way_of("の", [1])) and poem.text(sheet) == "月の\n光"
}

test "a line break that was chosen before a dash outlasts keeping the word that it touches" {
  var sheet = marked("[sea] sky[—salt]")
  sheet.set_gap(2, 6, :line_break)
  expect keep(edit sheet, way_of("sky", [3, 4, 5])) and poem.text(sheet) == "sea sky\n—salt"
}

test "a way that was found before one of its letters was erased changes nothing" {
  var sheet = marked("se<a>")
  expect not keep(edit sheet, way_of("sea", [0, 1, 2]))
  expect poem.text(sheet) == ""
}

test "a wish has the words that were typed, and can be cut short" {
  expect Wish(" don't, sea-green! ").words == ["don't", "sea", "green"]
  expect Wish("don't, sea-green").first_words(2) == Wish("don't sea")
}

test "a wish's letters are what was typed, without case, ligatures or punctuation" (
  picks: List<u8>,
) {
  pieces = [("a", "a"), ("É", "e"), ("ﬁ", "fi"), ("ß", "ss"), ("7", "7"), (" ", " "), ("—", " ")]
  chosen = picks.map(pick => pieces[pick % 7])
  letters = Wish(chosen.map(piece => piece.0).join("")).letters
  spelled = letters.map(letter => if letter.ends_word { "{letter.key} " } else { letter.key })
  expect spelled.join("").trim() == chosen.map(piece => piece.1).join("").words().list().join(" ")
  expect letters.all(letter => letter.key.size == 1)
}

test "a way names the words that it cuts into, and not those that it takes whole" {
  way = way_of("I love ear", [0, 1, 2, 7, 8, 11, 12, 13])
  expect way.words_cut_into(marked("I long never heart")) == ["long", "never", "heart"]
}
