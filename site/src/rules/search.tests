import ./helpers { Sign, Sketch, marked, sketched }
import ./poem

fn listed(text: Str, phrase: Str) -> List<Text> {
  sheet = marked(text)
  ways(sheet, Wish(phrase)).map(found => {
    "{found.spelling(sheet)} at {found.cells[0]}, {found.cut(sheet).name}"
  })
}

// The poem's words as a reader would see them, with no case, ligatures or punctuation.
fn poem_words(sheet: Sheet) -> List<Text> { Wish(plain(poem.text(sheet))).words }

fn plain(text: Str) -> Text { text.lower_ascii().replace("æ", "ae") }

test "the ways are different, and go from whole words to stitched ones" {
  expect listed("we art. Heart. Ear, ear", "ear")
    == ["Ear at 12, whole", "ear at 16, whole", "ear at 7, inside", "e·ar at 1, stitched"]
}

test "no more than six ways are offered" { expect listed("so ".repeat(20), "so").size == 6 }

test "a shredded way is offered only when there's nothing much better" {
  expect listed("xsx xtx xax xrx", "star") == ["s·t·a·r at 1, stitched"]
  expect listed("xsx xtx xax xrx, star", "star") == ["star at 13, whole"]
}

test "a way that adds nothing isn't offered" {
  expect listed("[sea] sea", "sea") == ["sea at 3, whole"]
  expect listed("[sea]", "sea").is_empty()
    and setback(marked("[sea]"), Wish("sea")) == :already_kept
}

test "a kept word in Hindi or Korean doesn't grow into another" {
  (text, phrase) = each(("[का]म", "म"), ("[사랑]해", "해"))
  expect listed(text, phrase).is_empty()
}

test "a phrase that can't be found says how far it got" {
  sheet = marked("the sea <is> calm")
  expect setback(sheet, Wish("the sea is calm")) is :stuck(2, some(_))
  expect setback(sheet, Wish("wind at sea")) == :stuck(0, none)
  expect ways(sheet, Wish("?!")).is_empty()
}

test "keeping any suggestion puts the phrase in the poem, and leaves its other words alone" (
  sketches: List<Sketch>,
  first: Sign,
  others: [Sign?; 3],
) {
  sheet = sketched(sketches)
  phrase = first.text + others.map(sign => sign?.text else "").join("")
  wish = Wish(phrase)
  for found in ways(sheet, wish) {
    var before = copy sheet, after = copy sheet, kept = copy sheet
    expect way.keep(edit kept, found)

    // These two are the old poem with only what's on one side of the way.
    cells = sheet.cells_marked(:kept)
    before.paint(cells.filter(cell => cell >= found.cells[0]), :erased)
    after.paint(cells.filter(cell => cell <= found.cells[found.cells.size - 1]), :erased)
    expect poem_words(kept) == poem_words(before) + Wish(plain(phrase)).words + poem_words(after)
    expect is_subsequence(poem_words(sheet), poem_words(kept))
  }
}

test "the best way comes first, and a phrase with none is given the true reason" (
  sketches: List<Sketch>,
  first: Sign,
  others: [Sign?; 3],
) {
  sheet = sketched(sketches)
  phrase = first.text + others.map(sign => sign?.text else "").join("")
  wish = Wish(phrase)
  if wish.letters.is_empty() { return }
  if ways(sheet, wish).first() is some(found) {
    best = route.cheapest(Remains(sheet), wish.letters) else panic("there is a way")
    expect best.way.is_already_kept(sheet)
      or propose(sheet, wish).has(Route { way: found, cost: best.cost })
    return
  }

  words = Wish(plain(phrase)).words
  match setback(sheet, wish) {
    :already_kept => expect " {poem_words(sheet).join(" ")} ".contains(" {words.join(" ")} ")
    :stuck(count, start) => {
      expect (start?.letters.count(letter => letter.starts_word) else 0) == count
      expect route.cheapest(Remains(sheet), Wish(words[..count + 1].join(" ")).letters) is none
    }
  }
}

fn is_subsequence(part: [Text], whole: [Text]) -> Bool {
  var matched = 0
  for word in whole {
    if part.get(matched) == some(word) { matched += 1 }
  }

  matched == part.size
}
