// What the question before rejoining says of each broken word.
import ./breaks
import ./draft { Draft }
import ./passage { Cell, Span }
import ./saved_page { SavedPage }
import ./sheet { Sheet }
import ./shift { Shift }

// These can stand between a word's parts. That includes the no-break one, which never ends a line.
const inner_hyphens = ["-", "\u{2010}", "\u{2011}"]

// `id` is the broken word's. `text` is how it will read, with any hyphenated parts that touch it,
// and `changes` has the drafts whose poems will read differently.
pub data Entry { key id: Int, text: Text, changes: List<Named> }

pub data Named { id: Int, name: Text }

pub fn entries(page: SavedPage) -> List<Entry> {
  words = breaks.broken_words(page.text)
  rejoined = breaks.rejoined(page.text, Set.of(words.map(word => word.id)))
  shift = Shift.of_rejoining(page.text, rejoined)
  cells = shift.before.cells
  var found = words.map(word => Entry {
    id: word.id,
    text: parts_before(cells, word.cells.start) + word.text + parts_after(cells, word.cells.end),
    changes: [],
  })

  // Rejoining a word changes nothing outside it, so rejoining them all shows what each one does.
  for draft in page.drafts.all {
    before = draft.sheet_like(shift.before)
    after = shift.carry(before)
    for i, word in words {
      if reads_differently(word.cells, before, after, shift) {
        found[i].changes.push(Named { id: draft.id, name: draft.name })
      }
    }
  }

  found
}

// The ids of the drafts that are named beside any ticked word.
pub fn named(all: [Entry], ticked: Set<Int>) -> Set<Int> {
  Set.of(
    all.filter(entry => ticked.has(entry.id)).flat_map(entry => entry.changes.map(it => it.id))
  )
}

// Whether the word loses a kept hyphen, or has another gap between two of its kept letters.
fn reads_differently(word: Span, before: Sheet, after: Sheet, shift: Shift) -> Bool {
  kept = word.cells().filter(cell => before.is_kept(cell))
  places = kept.filter_map(cell => shift.places[cell])
  if places.size < kept.size { return true }
  for i in 1..kept.size {
    gap = before.gap_between(kept[i - 1], kept[i])
    if after.gap_between(places[i - 1], places[i]) != gap { return true }
  }

  false
}

fn parts_before(cells: [Cell], start: Int) -> Text {
  var first = start
  while is_inner_hyphen(cells, first - 1) { first = passage.word_around(cells, first - 2).start }
  Span { start: first, end: start }.spelling(cells)
}

fn parts_after(cells: [Cell], end: Int) -> Text {
  var past = end
  while is_inner_hyphen(cells, past) { past = passage.word_around(cells, past + 1).end }
  Span { start: end, end: past }.spelling(cells)
}

// Whether it's a hyphen that touches a letter on each side.
fn is_inner_hyphen(cells: [Cell], cell: Int) -> Bool {
  if not (0 < cell < cells.size - 1) { return false }
  (before, hyphen, after) = (cells[cell - 1], cells[cell], cells[cell + 1])
  inner_hyphens.has(hyphen.glyph)
    and before.is_letter()
    and after.is_letter()
    and hyphen.lead is :nothing
    and after.lead is :nothing
}
