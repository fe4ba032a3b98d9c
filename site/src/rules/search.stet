// Turns a wished-for phrase into a few different ways of finding it, the best first.
import ./kept_words
import ./remains { Remains }
import ./route { Route }
import ./sheet { Sheet }
import ./way { Way, finds, is_fair, is_uncut }
import ./wish { Wish }

const most_ways = 6
const most_rounds = 12

// Each round makes the cells that it used this much dearer, so that later rounds look elsewhere.
const toll = 3 * route.flaw

// A way that's this much worse than the best is only clutter.
const widest_spread = 2 * (route.ragged_edge + route.stitch) + 8 * route.flaw

// Why a wish has no ways. In `stuck`, its first `words_found` words can be found, by `start`.
pub type Setback = already_kept | stuck(words_found: Int, start: Way?)

pub fn ways(sheet: Sheet, wish: Wish) -> List<Way> {
  claim every found in result {
    finds(found, wish.letters, sheet) and not found.is_already_kept(sheet)
  }

  claim every later in 0..result.size {
    every earlier in 0..later { may_precede(result[earlier], result[later], sheet) }
  }

  // If there's any fair way at all, one is given, unless the phrase is in the poem already.
  claim if result.is_empty() and (any way: Way { finds(way, wish.letters, sheet) }) {
    any way: Way {
      finds(way, wish.letters, sheet) and way.is_already_kept(sheet)
    }
  }

  open = kept_words.open_cells(sheet)
  var found = List<Way>(), ceiling = Int.max_value()
  proposals = propose(sheet, wish)
  for at, proposal in proposals {
    invariant at > 0 or (found.is_empty() and ceiling == Int.max_value())
    invariant at == 0 or found.size > 0 or proposals[0].way.is_already_kept(sheet)
    invariant every done in found {
      every later in at..proposals.size { may_precede(done, proposals[later].way, sheet) }
    }

    candidate = proposal.way
    if found.size == most_ways or proposal.cost > ceiling { break }
    ceiling = min(ceiling, proposal.cost + widest_spread)
    if candidate.fits_among(sheet, open) and not candidate.is_already_kept(sheet) {
      found.push(candidate)
    }
  }

  found
}

// A way of whole words never comes after one that has pieces, or more wrong accents.
spec fn may_precede(first: Way, second: Way, sheet: Sheet) -> Bool {
  if is_uncut(second, sheet) {
    is_uncut(first, sheet) and first.wrong_accents(sheet) <= second.wrong_accents(sheet)
  }
}

// Explains a wish for which `ways` found nothing.
pub fn setback(sheet: Sheet, wish: Wish) -> Setback {
  claim if result is :stuck(_, some(start)) { is_fair(start, sheet) }

  remains = Remains(sheet)
  for count in reverse 1..=wish.words.size {
    letters = wish.first_words(count).letters
    best = route.cheapest(remains, letters) else continue
    if count == wish.words.size { return :already_kept }
    start = if has_wrong_word(best.way, sheet) {
      route.cheapest(remains, letters, printed: accented_keys(sheet))?.way
        else panic("it has a way of whole words")
    } else {
      best.way
    }

    if start.fits(sheet) { return :stuck(count, start) }
  }

  :stuck(0, none)
}

fn propose(sheet: Sheet, wish: Wish) -> List<Route> {
  claim every found in result { finds(found.way, wish.letters, sheet) }
  claim every later in 0..result.size {
    every earlier in 0..later { may_precede(result[earlier].way, result[later].way, sheet) }
  }

  claim if result.is_empty() {
    every way: Way { not finds(way, wish.letters, sheet) }
  }

  remains = Remains(sheet)
  var routes = explore(remains, wish, none)

  // That search ignores accents, as the order of pieces does. Among whole words they come first.
  if routes.any(found => has_wrong_word(found.way, sheet)) {
    for found in explore(remains, wish, accented_keys(sheet)) {
      if not routes.has(found) { routes.push(found) }
    }
  }

  routes.sorted_by(found => (grade(found.way, sheet), found.cost, found.way.cells[0]))
}

// Ways of whole words go by their wrong accents, and all the others come after them.
fn grade(way: Way, sheet: Sheet) -> (Int, Int) {
  if way.cut(sheet) is :whole { (0, way.wrong_accents(sheet)) } else { (1, 0) }
}

fn has_wrong_word(way: Way, sheet: Sheet) -> Bool {
  way.cut(sheet) is :whole and way.wrong_accents(sheet) > 0
}

fn accented_keys(sheet: Sheet) -> List<Text> { sheet.cells.map(cell => cell.accented_key()) }

fn explore(remains: Remains, wish: Wish, printed: [Text]?) -> List<Route> {
  claim every found in result { finds(found.way, wish.letters, remains.sheet) }
  claim if printed is none and result.is_empty() {
    every way: Way {
      not (finds(way, wish.letters, remains.sheet)
        and way.cells.all(cell => remains.span.has(cell)))
    }
  }

  // Unless a toll outweighs a wrong accent on every letter, no other spelling is ever found.
  round_toll = if printed is none { toll } else { route.wrong_accent * (wish.letters.size + 1) }
  var routes = List<Route>(), tolls = Map<Int, Int>()
  for round in 0..most_rounds {
    invariant round == 0 or routes.size > 0

    best = route.cheapest(remains, wish.letters, tolls: tolls, printed: printed) else break
    for cell in best.way.cells { tolls.get_or_insert(cell, 0) += round_toll }
    if not routes.has(best) { routes.push(best) }
  }

  routes
}
