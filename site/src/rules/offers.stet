// Lists the words that can still be found between the poem's words.
import ./kept_words { is_open }
import ./passage { Span }
import ./poem
import ./remains { Remains }
import ./route
import ./sheet { Sheet }
import ./way { Cut, Way, is_fair, is_uncut }
import ./wish

part proofs/offers

// Common words to look for inside and across the passage's own.
const lexicon: Str = embed "lexicon.txt"

// With long enough jumps nearly any word can be spelled, so the list stops at a word that has one
// stitch over six cells and two ragged edges, or its like.
const budget = 2 * route.ragged_edge + route.stitch + 7 * route.flaw

// The cells between two words of the poem. `after` and `before` are those words, where it has them.
pub data Stretch { span: Span, after: Text?, before: Text? }

pub data Offer { key word: Text, cut: Cut, way: Way }

// The stretches that still have a letter to use, in reading order.
pub fn stretches(sheet: Sheet) -> List<Stretch> {
  claim every stretch in result { is_gap(stretch.span, sheet) }
  claim every stretch in result {
    any cell in stretch.span.start..stretch.span.end { is_open(sheet, cell) }
  }

  claim are_in_order(result)

  // No letter that could be used is left out.
  claim every cell in 0..sheet.marks.size { not is_open(sheet, cell) or covers(result, cell) }

  open = kept_words.open_cells(sheet)
  words = poem.words(sheet)
  var found = List<Stretch>(), start = 0
  var after: Text? = none
  for at, word in words {
    invariant start == if at == 0 { 0 } else { words[at - 1].last + 1 }
    invariant are_in_order(found)
    invariant every stretch in found { is_gap(stretch.span, sheet) and stretch.span.end < start }
    invariant every cell in 0..start { not is_open(sheet, cell) or covers(found, cell) }

    found.push(Stretch { span: Span { start, end: word.first }, after, before: word.text })
    start = word.last + 1
    after = word.text
  }

  found.push(Stretch { span: Span { start, end: sheet.cells.size }, after, before: none })
  found.filter(stretch => open[stretch.span.start..stretch.span.end].has(true))
}

// It's all that lies between two kept cells, or an end of the passage, so it cuts no open word.
spec fn is_gap(span: Span, sheet: Sheet) -> Bool {
  0 <= span.start <= span.end <= sheet.marks.size
    and (span.start == 0 or sheet.is_kept(span.start - 1))
    and (span.end == sheet.marks.size or sheet.is_kept(span.end))
    and every cell in span.start..span.end { not sheet.is_kept(cell) }
}

spec fn are_in_order(all: [Stretch]) -> Bool {
  every later in 0..all.size {
    every earlier in 0..later { all[earlier].span.end < all[later].span.start }
  }
}

spec fn covers(all: [Stretch], cell: Int) -> Bool {
  any stretch in all { stretch.span.has(cell) }
}

// The stretch that a cell is in, or else the next one, or else the last.
pub fn stretch_near(all: [Stretch], cell: Int) -> Int? {
  if all.is_empty() { return none }
  all.find_where(stretch => cell < stretch.span.end) else all.size - 1
}

// Each word is offered once, and they come in reading order.
pub fn within(sheet: Sheet, span: Span) -> List<Offer> {
  claim every offer in result { is_fair(offer.way, sheet) }
  claim every offer in result { offer.way.cells.all(cell => span.start <= cell < span.end) }
  claim is_tidy(result)

  // Every word of the passage that's still standing here is on the list of whole words.
  claim every word: Span {
    if is_standing(word, span, sheet) {
      any offer in result {
        offer.cut is :whole and is_copy(offer.way, word, span, sheet)
      }
    }
  }

  open = kept_words.open_cells(sheet)
  proposals = propose(sheet, span, open)
  prove every way: Way {
    every word: Span {
      if is_standing(word, span, sheet) and is_way_of(way, word, sheet) {
        is_fair(way, sheet) and way.cells.all(cell => span.has(cell))
      }
    }
  }

  var offers = List<Offer>()
  for at, offer in proposals {
    invariant every done in 0..at {
      if is_fair(proposals[done].way, sheet)
          and proposals[done].way.cells.all(cell => span.has(cell)) {
        offers.has(proposals[done])
      }
    }

    invariant is_tidy(offers) and every done in offers {
      any i in 0..at { proposals[i] == done }
    }

    if offer.way.fits_among(sheet, open) and offer.way.cells.all(cell => span.has(cell)) {
      offers.push(offer)
    }
  }

  offers
}

// Whether `word` is a whole word of the passage that lies in `span`, with every letter still open.
spec fn is_standing(word: Span, span: Span, sheet: Sheet) -> Bool {
  0 <= span.start <= word.start < word.end <= span.end <= sheet.marks.size
    and (every cell in word.start..word.end { is_open(sheet, cell) })
    and every cell in 0..sheet.marks.size {
      word.has(cell) == (sheet.cells[cell].word == sheet.cells[word.start].word)
    }
}

spec fn key_of(word: Span, sheet: Sheet) -> [u8] {
  sheet.cells[word.start..word.end].flat_map(cell => cell.small_letter())
}

// Whether the way is that word, or another standing one that differs at most in case or ligatures.
spec fn is_copy(way: Way, word: Span, span: Span, sheet: Sheet) -> Bool {
  any twin: Span {
    is_standing(twin, span, sheet)
      and key_of(twin, sheet) == key_of(word, sheet)
      and is_way_of(way, twin, sheet)
  }
}

spec fn is_way_of(way: Way, word: Span, sheet: Sheet) -> Bool {
  size = word.end - word.start
  0 <= word.start
    and word.end <= sheet.marks.size
    and way.cells.size == size
    and way.letters.size == size
    and every i in 0..size {
      letter = way.letters[i]
      way.cells[i] == word.start + i
        and letter.key == sheet.cells[word.start + i].key
        and letter.starts_word == (i == 0)
        and letter.ends_word == (i == size - 1)
    }
}

fn propose(sheet: Sheet, span: Span, open: [Bool]) -> List<Offer> {
  proved require kept_words.lists_open_cells(open, sheet)
  claim every word: Span {
    if is_standing(word, span, sheet) {
      any offer in result {
        offer.cut is :whole and is_copy(offer.way, word, span, sheet)
      }
    }
  }

  claim is_tidy(result)

  var ways = whole_words(sheet, span, open)
  left = Remains.within(sheet, span)
  for word in lexicon.words() {
    invariant has_standing_words(ways, span.end, span, sheet)
    invariant every _, way in ways { way.cells.size > 0 }

    if ways.has(word) { continue }
    best = route.cheapest(left, wish.plain_letters(word), budget: budget) else continue

    // The search ignores accents, so "the" may have found a "thé" that's listed already.
    key = best.way.cells.map(cell => sheet.cells[cell].small_letter()).join("")
    if not ways.has(key) { ways[key] = best.way }
  }

  offers = ways.map((word, found) => Offer { word, cut: found.cut(sheet), way: found })
  prove every offer in offers {
    every word: Span {
      if is_standing(word, span, sheet) and is_way_of(offer.way, word, sheet) {
        offer.cut is :whole
      }
    }
  } by {
    standing_word_is_fair(offer.way, word, span, sheet)
  }

  prove every _, way in ways {
    any offer in offers { offer.way == way }
  }

  offers.sorted_by(offer => offer.way.cells[0])
}

// The first untouched copy of each of the passage's own words.
fn whole_words(sheet: Sheet, span: Span, open: [Bool]) -> Map<Text, Way> {
  proved require kept_words.lists_open_cells(open, sheet)
  require 0 <= span.start <= span.end <= sheet.marks.size
  claim has_standing_words(result, span.end, span, sheet)
  claim every _, way in result { way.cells.size > 0 }

  var ways = Map<Text, Way>()
  for cell in span.start..span.end {
    invariant has_standing_words(ways, cell, span, sheet)
    invariant every key, way in ways {
      any twin: Span {
        is_standing(twin, span, sheet)
          and key_of(twin, sheet) == key.bytes
          and is_way_of(way, twin, sheet)
      }
    }

    if not passage.starts_word(sheet.cells, cell) { continue }
    word = passage.word_around(sheet.cells, cell)
    prove every other: Span {
      if is_standing(other, span, sheet) and other.start == cell { other == word }
    }

    if word.end > span.end or open[word.start..word.end].has(false) { continue }
    prove is_standing(word, span, sheet)
    keys = sheet.cells[word.start..word.end].map(part => part.key)
    key = word_key(word, sheet)
    if not ways.has(key) {
      ways[key] = Way { letters: wish.word_letters(keys), cells: word.cells() }
    }

    prove is_copy(ways[key], word, span, sheet)
  }

  ways
}

fn word_key(word: Span, sheet: Sheet) -> Text {
  require 0 <= word.start <= word.end <= sheet.marks.size
  claim result == key_of(word, sheet)

  var key = ""
  for cell in sheet.cells[word.start..word.end] { key.add(cell.small_letter()) }
  key
}

// No word comes twice, and they're in reading order.
spec fn is_tidy(offers: [Offer]) -> Bool {
  (every offer in offers { offer.way.cells.size > 0 }) and every later in 0..offers.size {
    every earlier in 0..later {
      offers[earlier].word != offers[later].word
        and offers[earlier].way.cells[0] <= offers[later].way.cells[0]
    }
  }
}
