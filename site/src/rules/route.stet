// Finds the cheapest route through what remains that spells some letters. It goes a letter at a
// time, and remembers the cheapest way to have reached each cell that has that letter.
import ./passage { max_cells }
import ./remains { Remains, Slot }
import ./wish { Letter }

// A jump between words costs 1 for each cell. A flaw costs more than the longest jump, so whole
// words come first and short jumps second.
pub const flaw = 2 * max_cells

// The price of starting or ending a word in the middle of one of the passage's.
pub const ragged_edge = 6 * flaw

// The price of a jump inside a word, which also costs a flaw for each cell that it passes.
pub const stitch = 8 * flaw

// A word that's already kept is worth going this many cells out of the way for.
const new_word = 300

pub data Route { cells: List<Int>, cost: Int }

// `from` is the index of the step before it, among the previous letter's steps.
data Step { slot: Slot, cost: Int, from: Int }

// `tolls` makes some cells dearer, to steer the route away from them. A route that would cost more
// than `budget` is given up.
pub fn cheapest(
  remains: Remains,
  letters: [Letter],
  tolls: Map<Int, Int> = Map(),
  budget: Int = Int.max_value(),
) -> Route? {
  var layers = List<List<Step>>()
  for letter in letters {
    var steps = match layers.last() {
      some(previous) => next_steps(previous, remains.slots(letter.key), letter)
      none => first_steps(remains.slots(letter.key), letter)
    }

    for edit step in steps {
      step.cost += landing_cost(step.slot, letter) + (tolls.get(step.slot.cell) else 0)
    }

    steps.retain(step => step.cost <= budget)
    if steps.is_empty() { return none }
    layers.push(steps)
  }

  last = try (try layers.last()).min_by(step => step.cost)
  cells = trace_back(layers, last)
  Route { cost: last.cost - cells.sum(cell => tolls.get(cell) else 0), cells }
}

fn first_steps(slots: [Slot], letter: Letter) -> List<Step> {
  slots.filter(slot => slot.suits(letter)).map(slot => Step { slot, cost: 0, from: 0 })
}

// A jump's price grows evenly with its length, so the best step to jump from is the same for every
// later cell. One pass over the two lists is therefore enough.
fn next_steps(previous: [Step], slots: [Slot], letter: Letter) -> List<Step> {
  var steps = List<Step>(), passed = 0
  var best: Int? = none
  for slot in slots {
    if not slot.suits(letter) { continue }
    floor = if letter.starts_word { slot.phrase_floor } else { slot.floor }
    if best is some(from) and previous[from].slot.cell < floor { best = none }
    while passed < previous.size and previous[passed].slot.cell < slot.cell {
      is_in_reach = previous[passed].slot.cell >= floor
      if is_in_reach and beats(previous, passed, best, slot, letter) { best = passed }
      passed += 1
    }

    from = best else continue
    jump = Step { slot, cost: cost_of_jump(previous[from], slot, letter), from }
    nearest = previous[passed - 1]
    is_free = not letter.starts_word and runs_into(nearest.slot, slot) and nearest.cost <= jump.cost
    steps.push(if is_free { Step { slot, cost: nearest.cost, from: passed - 1 } } else { jump })
  }

  steps
}

fn beats(steps: [Step], rival: Int, best: Int?, to: Slot, letter: Letter) -> Bool {
  held = best else return true
  cost_of_jump(steps[rival], to, letter) <= cost_of_jump(steps[held], to, letter)
}

// Whether two letters already read as one word, with no stitch between them.
fn runs_into(from: Slot, to: Slot) -> Bool {
  to.is_kept or (from.cell + 1 == to.cell and from.word == to.word)
}

fn cost_of_jump(from: Step, to: Slot, letter: Letter) -> Int {
  skipped = to.cell - from.slot.cell - 1
  from.cost + if letter.starts_word { skipped } else { stitch + skipped * flaw }
}

fn landing_cost(slot: Slot, letter: Letter) -> Int {
  if slot.is_kept { return 0 }
  var cost = 0
  if letter.starts_word {
    cost += if slot.starts_word { new_word } else { new_word + ragged_edge }
  }

  if letter.ends_word and not slot.ends_word { cost += ragged_edge }
  cost
}

fn trace_back(layers: [List<Step>], last: Step) -> List<Int> {
  var cells: List<Int> = [last.slot.cell], from = last.from
  for layer in reverse layers[..layers.size - 1] {
    cells.push(layer[from].slot.cell)
    from = layer[from].from
  }

  cells.reversed()
}
