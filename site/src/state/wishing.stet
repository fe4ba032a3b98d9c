// The phrase that's being looked for, and which of its ways is lit.
import ../rules/search
import ../rules/way { Way }
import ../rules/wish { Wish }
import ../samples/samples
import ./desk
import ./pointing

pub var phrase = ""

// The choice is remembered by its cells, since its place in the list changes with the marks.
var chosen_cells: List<Int> = []

pub live wish = Wish(@phrase)
pub live is_wishing = not @wish.letters.is_empty()
pub live ways = if @is_wishing { search.ways(desk.sheet, @wish) } else { List<Way>() }
pub live chosen = @ways.find_where(way => way.cells == @chosen_cells) else 0

pub live setback = if @is_wishing and @ways.is_empty() {
  some(search.setback(desk.sheet, @wish))
} else {
  none
}

// The chosen way, or else as much of the phrase as could be found.
pub live lit: Way? = match @setback {
  some(:stuck(_, start)) => start
  else => @ways.get(@chosen)
}

pub live example = samples.example_wish(desk.source, desk.sheet)

pub fn set_phrase(text: Str) {
  @phrase = text
  show([])
}

pub fn choose(index: Int) {
  if @ways.get(index) is some(way) { show(way.cells) }
}

// Whatever is pointed at would be lit in the way's place, though Enter keeps the way.
fn show(cells: [Int]) {
  @chosen_cells = cells
  pointing.point_at(none)
}

pub fn choose_next(step: Int) {
  if not @ways.is_empty() { choose((@chosen + step).floor_mod(@ways.size)) }
}

pub fn keep_chosen() {
  desk.keep(@ways.get(@chosen) else return)
  set_phrase("")
}
