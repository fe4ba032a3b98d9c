import ./helpers { Sketch, marked, sketched }
import ./wish { Wish }

fn offered(text: Str, stretch: Int, cut: Cut) -> List<Text> {
  sheet = marked(text)
  offers = within(sheet, stretches(sheet)[stretch].span).filter(offer => offer.cut == cut)
  offers.map(offer => offer.way.spelling(sheet))
}

test "there's a stretch wherever a letter is left to use" {
  found = stretches(marked("Oh [the] <old> [s]till, [sea] is [calm] now"))
  expect found.map(stretch => (stretch.after, stretch.before))
    == [(none, some("the")), (some("sea"), some("calm")), (some("calm"), none)]
  expect stretch_near(found, 3) == 1 and stretch_near(found, 99) == 2
  expect stretches(marked("[all] <gone>")).is_empty() and stretch_near([], 0) is none
}

test "whole words are listed once each, and only from their own stretch" {
  text = "Fog [and] The quokka, the g<u>ll's cry [at] dusk"
  expect offered(text, 1, :whole) == ["The", "quokka", "cry"]
  expect offered(text, 2, :whole) == ["dusk"]
}

test "words that differ by an accent are each listed" {
  expect offered("ou où Où año ano thé", 0, :whole) == ["ou", "où", "año", "ano", "thé"]
  expect offered("Don’t don't", 0, :whole) == ["Don’t"]
}

test "Hindi and Korean are listed by the word, and not by the syllable" {
  expect offered("काम कमी 너를 사랑해", 0, :whole) == ["काम", "कमी", "너를", "사랑해"]
}

test "words are found inside others, until one of their letters is erased" {
  expect offered("hearth", 0, :inside) == ["hear", "heart", "ear", "earth", "art"]
  expect offered("<h>eart<h>", 0, :inside) == ["ear", "art"]
}

test "a word is found across a ligature, and is listed once however it's printed" {
  expect offered("ﬁre fire", 0, :whole) == ["ﬁre"]
  expect offered("xﬁrex", 0, :inside).has("ﬁre")
}

test "a stitched word is listed only if its jump is short" {
  expect offered("xlo zzzzzz vex", 0, :stitched) == ["lo·ve"]
  expect offered("xlo zzzzzzz vex", 0, :stitched).is_empty()
}

test "a word of the lexicon is offered if it's hidden whole, or in two close pieces" (
  pick: u16,
  place: u8,
) {
  known = lexicon.words().list()
  word = known[Int(pick) * 37 % known.size]
  at = Int(place) % word.size
  for text in ["[so] q{word}q [on]", "[so] q{word[..at]}qq <qq> qq{word[at..]}q [on]"] {
    sheet = marked(text)
    offers = within(sheet, stretches(sheet)[0].span)
    expect offers.any(
      offer => offer.word == word and offer.way.spelling(sheet, stitch_sign: "") == word
    )
  }
}

test "the lexicon has only what plain_letters can read" {
  for word in lexicon.words() { expect wish.plain_letters(word) == Wish(word).letters }
}

test "keeping an offer adds that one word to the poem" (sketches: List<Sketch>) {
  sheet = sketched(sketches[..min(sketches.size, 20)])
  for stretch in stretches(sheet) {
    for offer in within(sheet, stretch.span) {
      var kept = copy sheet
      expect way.keep(edit kept, offer.way)
      (before, after) = (Wish(poem.text(sheet)).words, Wish(poem.text(kept)).words)
      added = offer.way.spelling(sheet, stitch_sign: "")
      expect Span { start: 0, end: before.size + 1 }.cells()
        .any(at => { after == before[..at] + [added] + before[at..] })
    }
  }
}
