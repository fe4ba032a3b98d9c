// Turns a wished-for phrase into a few different ways of finding it, the best first.
import ./kept_words
import ./passage { Span }
import ./remains { Remains }
import ./route { Route, Scope }
import ./sheet { Sheet }
import ./way { Way, finds, is_fair, is_uncut }
import ./wish { Letter, Wish }

const most_ways = 6
const most_rounds = 12

// Each round makes the cells that it used this much dearer, so that later rounds look elsewhere.
const toll = 3 * route.flaw

// A way that's this much worse than the best is only clutter.
const widest_spread = 2 * (route.ragged_edge + route.stitch) + 8 * route.flaw

// Why a wish has no ways. In `stuck`, its first `words_found` words can be found, by `start`.
pub type Setback = already_kept | stuck(words_found: Int, start: Way?)

pub fn ways(sheet: Sheet, wish: Wish) -> List<Way> {
  claim every found in result {
    finds(found, wish.letters, sheet) and not found.is_already_kept(sheet)
  }

  claim every later in 0..result.size {
    every earlier in 0..later { may_precede(result[earlier], result[later], sheet) }
  }

  // If there's any fair way at all, one is given, unless the phrase is in the poem already.
  claim if result.is_empty() and (any way: Way { finds(way, wish.letters, sheet) }) {
    any way: Way {
      finds(way, wish.letters, sheet) and way.is_already_kept(sheet)
    }
  }

  open = kept_words.open_cells(sheet)
  var found = List<Way>(), ceiling = Int.max_value()
  proposals = propose(sheet, Remains(sheet), wish.letters, most_rounds)
  for at, proposal in proposals {
    invariant every done in found {
      every later in at..proposals.size { may_precede(done, proposals[later].way, sheet) }
    }

    candidate = proposal.way
    if found.size == most_ways or proposal.cost > ceiling { break }
    ceiling = min(ceiling, proposal.cost + widest_spread)
    if candidate.fits_among(sheet, open) and not candidate.is_already_kept(sheet) {
      found.push(candidate)
    }
  }

  found
}

// A way of whole words never comes after one that has pieces, or more wrong accents.
spec fn may_precede(first: Way, second: Way, sheet: Sheet) -> Bool {
  if is_uncut(second, sheet) {
    is_uncut(first, sheet) and first.wrong_accents(sheet) <= second.wrong_accents(sheet)
  }
}

// Explains a wish for which `ways` found nothing.
pub fn setback(sheet: Sheet, wish: Wish) -> Setback {
  claim if result is :stuck(_, some(start)) { is_fair(start, sheet) }

  remains = Remains(sheet)
  if route.cheapest(remains, wish.letters) is not none { return :already_kept }
  for count in reverse 1..wish.words.size {
    best = propose(sheet, remains, wish.first_words(count).letters, 1).first() else continue
    if best.way.fits(sheet) { return :stuck(count, best.way) }
  }

  :stuck(0, none)
}

// The routes that so many rounds of searching find, the best first.
fn propose(sheet: Sheet, remains: Remains, letters: [Letter], rounds: Int) -> List<Route> {
  proved require identical(remains.sheet, sheet)
    and remains.span == Span { start: 0, end: sheet.marks.size }
  proved require rounds > 0
  claim every found in result { finds(found.way, letters, sheet) }
  claim every later in 0..result.size {
    every earlier in 0..later { may_precede(result[earlier].way, result[later].way, sheet) }
  }

  claim if wish.is_phrase(letters) and result.is_empty() {
    every way: Way { not finds(way, letters, sheet) }
  }

  var routes = explore(remains, letters, :any_pieces, rounds)

  // That search ignores accents, as the order of pieces does. Among whole words they come first.
  if routes.any(found => has_wrong_word(found.way, sheet)) {
    accented_keys = sheet.cells.map(cell => cell.accented_key())
    for found in explore(remains, letters, :whole_words(accented_keys), rounds) {
      if not routes.has(found) { routes.push(found) }
    }
  }

  routes.sorted_by(found => (grade(found.way, sheet), found.cost, found.way.cells[0]))
}

// Ways of whole words go by their wrong accents, and all the others come after them.
fn grade(way: Way, sheet: Sheet) -> (Int, Int) {
  if way.cut(sheet) is :whole { (0, way.wrong_accents(sheet)) } else { (1, 0) }
}

fn has_wrong_word(way: Way, sheet: Sheet) -> Bool {
  way.cut(sheet) is :whole and way.wrong_accents(sheet) > 0
}

fn explore(remains: Remains, letters: [Letter], scope: Scope, rounds: Int) -> List<Route> {
  proved require rounds > 0
  claim every found in result { finds(found.way, letters, remains.sheet) }
  claim if wish.is_phrase(letters) and scope is :any_pieces and result.is_empty() {
    every way: Way {
      not (finds(way, letters, remains.sheet) and way.cells.all(cell => remains.span.has(cell)))
    }
  }

  round_toll = match scope {
    :any_pieces => toll

    // Unless a toll outweighs a wrong accent on every letter, no other spelling is ever found.
    :whole_words(_) => route.wrong_accent * (letters.size + 1)
  }

  var routes = List<Route>(), tolls = Map<Int, Int>()
  for round in 0..rounds {
    invariant round == 0 or routes.size > 0

    best = route.cheapest(remains, letters, tolls: tolls, scope: scope) else break
    for cell in best.way.cells { tolls.get_or_insert(cell, 0) += round_toll }
    if not routes.has(best) { routes.push(best) }
  }

  routes
}
