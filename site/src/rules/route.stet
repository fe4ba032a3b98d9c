// Finds the cheapest route through what remains that spells some letters. It goes a letter at a
// time, and remembers the cheapest way to have reached each cell that has that letter.
import ./passage { Span, max_cells }
import ./remains { Remains, Slot }
import ./sheet { Sheet }
import ./way { Way, finds, is_fair, may_jump, may_land }
import ./wish { Letter, is_ligature }

part proofs/route

// A jump between words costs 1 for each cell. A flaw costs more than the longest jump, so whole
// words come first and short jumps second.
pub const flaw = 2 * max_cells

// The price of starting or ending a word in the middle of one of the passage's.
pub const ragged_edge = 6 * flaw

// The price of a jump inside a word, which also costs a flaw for each cell that it passes.
pub const stitch = 8 * flaw

// A word that's already kept is worth going this many cells out of the way for.
const new_word = 300

// Among whole words, a letter with the wrong accents costs more than all the jumps and new words.
pub const wrong_accent = max_cells * (1 + new_word)

// What a route may be made of. Where pieces of words will do, accents don't count. Among whole
// words a wrong accent steers the route as a toll does, so that needs each cell's accented key.
pub type Scope = any_pieces | whole_words(accented_keys: List<Text>)

pub data Route { way: Way, cost: Int }

// Its cell spells the letters from `start` on, which is one letter unless the cell is a ligature.
// `from` is the index of the step before it, among those that have spelled the letters up to there.
data Step { slot: Slot, cost: Int, start: Int, from: Int }

// `tolls` makes some cells dearer, to steer the route away from them. A route that would cost more
// than `budget` is given up.
pub fn cheapest(
  remains: Remains,
  letters: [Letter],
  tolls: Map<Int, Int> = Map(),
  budget: Int = Int.max_value(),
  scope: Scope = :any_pieces,
) -> Route? {
  claim if result is some(best) { finds(best.way, letters, remains.sheet) }

  claim if wish.is_phrase(letters)
      and budget == Int.max_value()
      and scope is :any_pieces
      and result is none {
    every way: Way {
      not (finds(way, letters, remains.sheet) and way.cells.all(cell => remains.span.has(cell)))
    }
  }

  if not wish.makes_phrase(letters) { return none }

  // The steps in `layers[count]` have spelled that many letters.
  var layers: List<List<Step>> = [[]]
  for end in 1..letters.size + 1 {
    invariant layers.size == end and are_sound(layers, letters, remains)
    invariant budget < Int.max_value()
      or scope is not :any_pieces
      or are_complete(layers, letters, remains)

    var steps = layer(remains, letters, end, layers, scope)
    if scope is :whole_words(keys) {
      steps = whole_steps(steps, layers, letters, end, keys, remains)
    }

    layers.push(with_tolls(steps, tolls, budget))
  }

  prove every way: Way {
    if budget == Int.max_value()
        and scope is :any_pieces
        and finds(way, letters, remains.sheet)
        and way.cells.all(cell => remains.span.has(cell)) {
      layers[letters.size].size > 0
    }
  } by {
    way_is_reached(way, way.cells.size, layers, letters, letters.size, remains)
  }

  last = try layers[letters.size].min_by(step => step.cost)
  way = trace_back(layers, letters, letters.size, last, remains)
  var cost = last.cost - way.cells.sum(cell => tolls.get(cell) else 0)
  if scope is :whole_words(keys) {
    for i, cell in way.cells { cost -= accent_toll(way.letters[i..i + 1], keys[cell]) }
  }

  Route { way, cost }
}

// Those of a layer's steps that stay within whole words, each with a toll for its wrong accents.
fn whole_steps(
  steps: [Step],
  layers: [List<Step>],
  letters: [Letter],
  end: Int,
  accented_keys: [Text],
  remains: Remains,
) -> List<Step> {
  proved require is_in_order(steps, remains.span)
  proved require every step in steps { is_sound_step(step, layers, letters, end, remains.sheet) }
  claim is_in_order(result, remains.span)
  claim every step in result { is_sound_step(step, layers, letters, end, remains.sheet) }

  var whole = steps.filter(step => is_whole_step(step, layers, letters, end))
  for edit step in whole {
    step.cost += accent_toll(letters[step.start..end], accented_keys[step.slot.cell])
  }

  whole
}

// Whether a step that spells the letters up to `end` makes no stitch and no ragged edge.
fn is_whole_step(step: Step, layers: [List<Step>], letters: [Letter], end: Int) -> Bool {
  if letters[end - 1].ends_word and not step.slot.ends_word { return false }
  if letters[step.start].starts_word { return step.slot.starts_word }
  runs_into(layers[step.start][step.from].slot, step.slot)
}

fn accent_toll(letters: [Letter], printed: Str) -> Int {
  var typed = ""
  for letter in letters { typed.add(letter.accented_key) }
  wrong_accent * wish.count_wrong_accents(typed, printed)
}

fn with_tolls(take steps: List<Step>, tolls: Map<Int, Int>, budget: Int) -> List<Step> {
  claim if budget == Int.max_value() {
    every cell: Int { reaches(result, cell) == reaches(old steps, cell) }
  }

  for edit step in steps { step.cost += tolls.get(step.slot.cell) else 0 }
  steps.retain(step => step.cost <= budget)
  steps
}

// The steps that have spelled the letters up to `end`, in reading order.
fn layer(
  remains: Remains,
  letters: [Letter],
  end: Int,
  layers: [List<Step>],
  scope: Scope,
) -> List<Step> {
  proved require wish.is_phrase(letters) and 0 < end <= letters.size and layers.size == end
  proved require every steps in layers { is_in_order(steps, remains.span) }
  claim is_in_order(result, remains.span)
  claim every step in result { is_sound_step(step, layers, letters, end, remains.sheet) }
  claim every start in 0..end {
    covers_from(result, layers[start], letters, start, end, remains)
  }

  var steps = List<Step>()
  earliest = max(0, end - remains.longest_key)
  for start in earliest..end {
    invariant every done in earliest..start {
      covers_from(steps, layers[done], letters, done, end, remains)
    }

    steps = merged(steps, steps_from(remains, letters, start, end, layers, scope), remains)
  }

  prove every start in 0..min(earliest, end) {
    covers_from(steps, layers[start], letters, start, end, remains)
  } by {
    too_many_for_one_cell(steps, layers[start], letters, start, end, remains)
  }

  steps
}

fn merged(take first: List<Step>, take second: List<Step>, remains: Remains) -> List<Step> {
  proved require is_in_order(first, remains.span) and is_in_order(second, remains.span)
  claim is_in_order(result, remains.span)
  claim every step in result { (old first).has(step) or (old second).has(step) }
  claim every cell: Int {
    reaches(result, cell) == (reaches(old first, cell) or reaches(old second, cell))
  }

  if first.is_empty() { return second }
  if second.is_empty() { return first }
  (first + second).sorted_by(step => step.slot.cell)
}

// The steps whose one cell spells the letters from `start` up to `end`.
fn steps_from(
  remains: Remains,
  letters: [Letter],
  start: Int,
  end: Int,
  layers: [List<Step>],
  scope: Scope,
) -> List<Step> {
  proved require 0 <= start < end <= letters.size
    and start < layers.size
    and is_in_order(layers[start], remains.span)
  claim is_in_order(result, remains.span)
  claim every step in result { is_sound_step(step, layers, letters, end, remains.sheet) }
  claim covers_from(result, layers[start], letters, start, end, remains)

  if start > 0 and layers[start].is_empty() { return [] }
  letter = wish.ligature(letters[start..end]) else return []

  if start == 0 {
    first_steps(remains, letter)
  } else {
    next_steps(layers[start], remains, letter, start, scope)
  }
}

fn first_steps(remains: Remains, letter: Letter) -> List<Step> {
  claim is_in_order(result, remains.span)
  claim every step in result {
    step.start == 0 and may_land(remains.sheet, letter, step.slot.cell)
  }

  claim every cell in remains.span.start..remains.span.end {
    not may_land(remains.sheet, letter, cell) or reaches(result, cell)
  }

  suited = remains.slots(letter).filter(slot => slot.suits(letter))
  suited.map(slot => Step { slot, cost: landing_cost(slot, letter), start: 0, from: 0 })
}

// A jump's price grows evenly with its length, so the best step to jump from is the same for every
// later cell. One pass over the two lists is therefore enough.
fn next_steps(
  previous: [Step],
  remains: Remains,
  letter: Letter,
  start: Int,
  scope: Scope,
) -> List<Step> {
  proved require start > 0 and is_in_order(previous, remains.span)
  claim is_in_order(result, remains.span)
  claim every step in result {
    step.start == start and is_fair_step(step, previous, letter, remains.sheet)
  }

  claim misses_no_cell(result, previous, letter, start, remains)

  slots = remains.slots(letter)
  var steps = List<Step>(), passed = 0
  var best: Int? = none
  spec var reached = -1
  for at, slot in slots {
    invariant 0 <= passed <= previous.size and is_in_order(steps, remains.span)
    invariant every later in at..slots.size { reached < slots[later].cell }
    invariant reached < remains.sheet.marks.size
    invariant every step in steps {
      step.slot.cell <= reached
        and step.start == start
        and is_fair_step(step, previous, letter, remains.sheet)
    }

    invariant leads(best, previous, passed, reached, letter, remains.sheet)
    invariant every done in 0..at {
      if slots[done].suits(letter)
          and can_jump_to(slots[done].cell, previous, letter, remains.sheet) {
        reaches(steps, slots[done].cell)
      }
    }

    if not slot.suits(letter) { continue }
    floor = slot.floor_for(letter)
    if best is some(from) and previous[from].slot.cell < floor { best = none }
    spec reached = slot.cell
    while passed < previous.size and previous[passed].slot.cell < slot.cell {
      invariant 0 <= passed <= previous.size
        and leads(best, previous, passed, slot.cell, letter, remains.sheet)

      is_in_reach = previous[passed].slot.cell >= floor
      if is_in_reach and beats(previous, passed, best, slot, letter) { best = passed }
      passed += 1
    }

    leader = best else continue
    jump = cost_of_jump(previous[leader], slot, letter)
    nearest = previous[passed - 1]

    // A whole word runs on wherever it can, even if a stitch would be cheaper.
    is_free = not letter.starts_word
      and runs_into(nearest.slot, slot)
      and (scope is :whole_words(_) or nearest.cost <= jump)
    (from, cost) = if is_free { (passed - 1, nearest.cost) } else { (leader, jump) }
    steps.push(Step { slot, cost: cost + landing_cost(slot, letter), start, from })
  }

  steps
}

fn beats(steps: [Step], rival: Int, best: Int?, to: Slot, letter: Letter) -> Bool {
  held = best else return true
  cost_of_jump(steps[rival], to, letter) <= cost_of_jump(steps[held], to, letter)
}

// Whether two letters already read as one word, with no stitch between them.
fn runs_into(from: Slot, to: Slot) -> Bool {
  to.is_kept or (from.cell + 1 == to.cell and from.word == to.word)
}

fn cost_of_jump(from: Step, to: Slot, letter: Letter) -> Int {
  skipped = to.cell - from.slot.cell - 1
  from.cost + if letter.starts_word { skipped } else { stitch + skipped * flaw }
}

fn landing_cost(slot: Slot, letter: Letter) -> Int {
  if slot.is_kept { return 0 }
  var cost = 0
  if letter.starts_word {
    cost += if slot.starts_word { new_word } else { new_word + ragged_edge }
  }

  if letter.ends_word and not slot.ends_word { cost += ragged_edge }
  cost
}

// The way that spells the letters up to `end`, and ends with this step.
fn trace_back(
  layers: [List<Step>],
  letters: [Letter],
  end: Int,
  last: Step,
  remains: Remains,
) -> Way {
  proved require wish.is_phrase(letters) and are_sound(layers, letters, remains)
  proved require is_sound_step(last, layers, letters, end, remains.sheet)
  claim is_fair_so_far(result, remains.sheet) and wish.spells(result.letters, letters, end)
  claim result.cells[result.cells.size - 1] == last.slot.cell
  claim result.letters[result.letters.size - 1].ends_word == letters[end - 1].ends_word

  letter = wish.ligature(letters[last.start..end]) else panic("a step spells its letters")
  var way = if last.start == 0 {
    Way { letters: [], cells: [] }
  } else {
    trace_back(layers, letters, last.start, layers[last.start][last.from], remains)
  }

  way.letters.push(letter)
  way.cells.push(last.slot.cell)
  way
}
