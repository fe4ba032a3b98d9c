// Finds the cheapest route through what remains that spells some letters. It goes a letter at a
// time, and remembers the cheapest way to have reached each cell that has that letter.
import ./passage { max_cells }
import ./remains { Remains, Slot }
import ./way { Way }
import ./wish { Letter }

// A jump between words costs 1 for each cell. A flaw costs more than the longest jump, so whole
// words come first and short jumps second.
pub const flaw = 2 * max_cells

// The price of starting or ending a word in the middle of one of the passage's.
pub const ragged_edge = 6 * flaw

// The price of a jump inside a word, which also costs a flaw for each cell that it passes.
pub const stitch = 8 * flaw

// A word that's already kept is worth going this many cells out of the way for.
const new_word = 300

pub data Route { way: Way, cost: Int }

// Its cell spells the letters from `start` on, which is one letter unless the cell is a ligature.
// `from` is the index of the step before it, among those that have spelled the letters up to there.
data Step { slot: Slot, cost: Int, start: Int, from: Int }

// `tolls` makes some cells dearer, to steer the route away from them. A route that would cost more
// than `budget` is given up.
pub fn cheapest(
  remains: Remains,
  letters: [Letter],
  tolls: Map<Int, Int> = Map(),
  budget: Int = Int.max_value(),
) -> Route? {
  // The steps in `layers[count]` have spelled that many letters.
  var layers: List<List<Step>> = [[]]
  for end in 1..letters.size + 1 {
    var steps = layer(remains, letters[..end], layers)
    for edit step in steps { step.cost += tolls.get(step.slot.cell) else 0 }
    steps.retain(step => step.cost <= budget)
    layers.push(steps)
  }

  last = try layers[letters.size].min_by(step => step.cost)
  way = trace_back(layers, letters, last)
  Route { cost: last.cost - way.cells.sum(cell => tolls.get(cell) else 0), way }
}

// The steps that spell the last of these letters, in reading order.
fn layer(remains: Remains, letters: [Letter], layers: [List<Step>]) -> List<Step> {
  var steps = List<Step>()
  for start in reverse 0..letters.size {
    if letters.size - start > remains.longest_key { break }
    if start > 0 and layers[start].is_empty() { continue }
    letter = wish.ligature(letters[start..]) else continue
    slots = remains.slots(letter.key)
    found = if start == 0 {
      first_steps(slots, letter)
    } else {
      next_steps(layers[start], slots, letter, start)
    }

    if steps.is_empty() {
      steps = found
    } else if not found.is_empty() {
      steps = (steps + found).sorted_by(step => step.slot.cell)
    }
  }

  steps
}

fn first_steps(slots: [Slot], letter: Letter) -> List<Step> {
  suited = slots.filter(slot => slot.suits(letter))
  suited.map(slot => Step { slot, cost: landing_cost(slot, letter), start: 0, from: 0 })
}

// A jump's price grows evenly with its length, so the best step to jump from is the same for every
// later cell. One pass over the two lists is therefore enough.
fn next_steps(previous: [Step], slots: [Slot], letter: Letter, start: Int) -> List<Step> {
  var steps = List<Step>(), passed = 0
  var best: Int? = none
  for slot in slots {
    if not slot.suits(letter) { continue }
    floor = if letter.starts_word { slot.phrase_floor } else { slot.floor }
    if best is some(from) and previous[from].slot.cell < floor { best = none }
    while passed < previous.size and previous[passed].slot.cell < slot.cell {
      is_in_reach = previous[passed].slot.cell >= floor
      if is_in_reach and beats(previous, passed, best, slot, letter) { best = passed }
      passed += 1
    }

    leader = best else continue
    jump = cost_of_jump(previous[leader], slot, letter)
    nearest = previous[passed - 1]
    is_free = not letter.starts_word and runs_into(nearest.slot, slot) and nearest.cost <= jump
    (from, cost) = if is_free { (passed - 1, nearest.cost) } else { (leader, jump) }
    steps.push(Step { slot, cost: cost + landing_cost(slot, letter), start, from })
  }

  steps
}

fn beats(steps: [Step], rival: Int, best: Int?, to: Slot, letter: Letter) -> Bool {
  held = best else return true
  cost_of_jump(steps[rival], to, letter) <= cost_of_jump(steps[held], to, letter)
}

// Whether two letters already read as one word, with no stitch between them.
fn runs_into(from: Slot, to: Slot) -> Bool {
  to.is_kept or (from.cell + 1 == to.cell and from.word == to.word)
}

fn cost_of_jump(from: Step, to: Slot, letter: Letter) -> Int {
  skipped = to.cell - from.slot.cell - 1
  from.cost + if letter.starts_word { skipped } else { stitch + skipped * flaw }
}

fn landing_cost(slot: Slot, letter: Letter) -> Int {
  if slot.is_kept { return 0 }
  var cost = 0
  if letter.starts_word {
    cost += if slot.starts_word { new_word } else { new_word + ragged_edge }
  }

  if letter.ends_word and not slot.ends_word { cost += ragged_edge }
  cost
}

// The way that spells these letters, and ends with this step.
fn trace_back(layers: [List<Step>], letters: [Letter], last: Step) -> Way {
  var way = if last.start == 0 {
    Way { letters: [], cells: [] }
  } else {
    trace_back(layers, letters[..last.start], layers[last.start][last.from])
  }

  way.letters.push(wish.ligature(letters[last.start..]) else panic("a step spells its letters"))
  way.cells.push(last.slot.cell)
  way
}
