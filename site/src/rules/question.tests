import ./drafts { Drafts }
import ./poem
import ./rejoining
import ./sheet { Gap, Mark }

fn page_of(text: Str) -> SavedPage {
  SavedPage { id: "a", source: "", text, width: 40, drafts: Drafts() }
}

fn shown(text: Str) -> List<Text> { entries(page_of(text)).map(entry => entry.text) }

test "a word is shown with every part that a single hyphen links to it" {
  expect shown("(my step-son\u{2010}in-\nlaw’s-B\u{2011}52.)")
    == ["step-son\u{2010}inlaw’s-B\u{2011}52"]
  expect shown("-wa-\nter- a--wa-\nter--a a -wa-\nter -a a- wa-\nter—a ,-wa-\nter-")
    == ["water", "water", "water", "water", "water"]
}

test "two broken words that a hyphen links are each shown as far as the other's break" {
  expect shown("mother-\nin-law-\nto-be") == ["motherin-law", "in-lawto-be"]
}

// Each sign ends in a letter or a stop, and some have a cell before that.
table Sign    | text: Str {
  letter      | "a"
  spaced      | " b"
  broken      | "-\nc"
  soft_broken | "\u{ad}\nd"
  hyphenated  | "-e"
  wide_broken | "-\nａ"
  stop        | "。"
}

// A gap is chosen for the poem as it is at that step, so later steps leave some that don't show.
type Step = keep(u8) | keep_all | erase(u8) | choose(u8, Gap)
type Signs = List<Sign> where it.size <= 6

fn after_steps(take sheet: Sheet, steps: [Step]) -> Sheet {
  size = sheet.cells.size
  for step in steps {
    match step {
      :keep(at) => sheet.paint([Int(at) % size], :kept)
      :keep_all => sheet.paint(Span { start: 0, end: size }.cells(), :kept)
      :erase(at) => sheet.paint([Int(at) % size], :erased)
      :choose(at, gap) => {
        to = Int(at) % size
        sheet.set_gap(sheet.kept_before(to) else continue, to, gap)
      }
    }
  }

  sheet
}

fn poems(page: SavedPage) -> List<Text> {
  like = page.sheet() else panic("it has letters")
  page.drafts.all.map(draft => poem.text(draft.sheet_like(like)))
}

// The ids of the drafts whose poems are changed by really rejoining these words.
fn changed_by(page: SavedPage, ticked: Set<Int>) -> List<Int> {
  var rejoined = copy page
  rejoining.rejoin(edit rejoined, ticked, Set.of(page.drafts.all.map(draft => draft.id)))
  (before, after) = (poems(page), poems(rejoined))
  [1, 2, 3].filter(id => before[id - 1] != after[id - 1])
}

test "each word names just the drafts that it changes, and no choice of words changes another" (
  signs: Signs,
  steps: [List<Step>; 3],
  ticks: [Bool; 7],
) {
  var page = page_of("a-\nb" + signs.map(sign => sign.text).join(""))
  blank = page.sheet() else panic("it has letters")
  for i, own in steps {
    if i > 0 { page.drafts.add(none) }
    page = page.with_marks_of(after_steps(blank, own))
  }

  all = entries(page)
  var ticked = Set<Int>()
  for i, entry in all {
    expect entry.changes.map(it => it.id) == changed_by(page, Set.of([entry.id]))
    if ticks[i] { ticked.add(entry.id) }
  }

  expect named(all, ticked) == Set.of(changed_by(page, ticked))
  expect rejoining.rejoin(edit page, ticked, named(all, ticked)) succeeds
}
