// Lists the words that can still be found between the poem's words.
import ./kept_words
import ./passage { Span }
import ./poem
import ./remains { Remains }
import ./route
import ./sheet { Sheet }
import ./way { Cut, Way, is_fair }
import ./wish

// Common words to look for inside and across the passage's own.
const lexicon: Str = embed "lexicon.txt"

// With long enough jumps nearly any word can be spelled, so the list stops at a word that has one
// stitch over six cells and two ragged edges, or its like.
const budget = 2 * route.ragged_edge + route.stitch + 7 * route.flaw

// The cells between two words of the poem. `after` and `before` are those words, where it has them.
pub data Stretch { span: Span, after: Text?, before: Text? }

pub data Offer { key word: Text, cut: Cut, way: Way }

// The stretches that still have a letter to use, in reading order.
pub fn stretches(sheet: Sheet) -> List<Stretch> {
  is_open = kept_words.open_cells(sheet)
  var found = List<Stretch>(), start = 0
  var after: Text? = none
  for word in poem.words(sheet) {
    found.push(Stretch { span: Span { start, end: word.first }, after, before: word.text })
    start = word.last + 1
    after = word.text
  }

  found.push(Stretch { span: Span { start, end: sheet.cells.size }, after, before: none })
  found.filter(stretch => is_open[stretch.span.start..stretch.span.end].has(true))
}

// The stretch that a cell is in, or else the next one, or else the last.
pub fn stretch_near(all: [Stretch], cell: Int) -> Int? {
  if all.is_empty() { return none }
  all.find_where(stretch => cell < stretch.span.end) else all.size - 1
}

// Each word is offered once, and they come in reading order.
pub fn within(sheet: Sheet, span: Span) -> List<Offer> {
  claim every offer in result { is_fair(offer.way, sheet) }
  claim every offer in result { offer.way.cells.all(cell => span.start <= cell < span.end) }

  open = kept_words.open_cells(sheet)
  var offers = List<Offer>()
  for offer in propose(sheet, span) {
    if offer.way.fits_among(sheet, open) and offer.way.cells.all(cell => span.has(cell)) {
      offers.push(offer)
    }
  }

  offers
}

fn propose(sheet: Sheet, span: Span) -> List<Offer> {
  var ways = whole_words(sheet, span)
  left = Remains.within(sheet, span)
  for word in lexicon.words() {
    if ways.has(word) { continue }
    best = route.cheapest(left, wish.plain_letters(word), budget: budget) else continue
    ways[word] = best.way
  }

  offers = ways.map((word, found) => Offer { word, cut: found.cut(sheet), way: found })
  offers.sorted_by(offer => offer.way.cells[0])
}

// The first untouched copy of each of the passage's own words.
fn whole_words(sheet: Sheet, span: Span) -> Map<Text, Way> {
  is_open = kept_words.open_cells(sheet)
  var ways = Map<Text, Way>()
  for cell in span.start..span.end {
    if not passage.starts_word(sheet.cells, cell) { continue }
    word = passage.word_around(sheet.cells, cell)
    if is_open[word.start..word.end].has(false) { continue }
    letters = wish.word_letters(sheet.cells[word.start..word.end].map(part => part.key))
    key = letters.map(letter => letter.key).join("")
    if not ways.has(key) { ways[key] = Way { letters, cells: word.cells() } }
  }

  ways
}
