// The pages that are saved in the browser.
import json { Json }

import ./layout { Width, max_width, min_width }
import ./passage { Cell, max_cells }
import ./sheet { Gap, Mark, Seam, Sheet, is_anchored }

// No passage that fits is anywhere near this long, so a pasted novel is refused without being read.
const most_bytes = 40 * max_cells

pub type Refusal = empty | too_long

pub data SavedSeam is Json { from: Int, to: Int, gap: Gap }

// `marks` has one character for each cell, which is much smaller than a list of names.
pub data SavedPage is Json {
  key id: Text,
  source: Text,
  text: Text,
  width: Width,
  marks: Text = "",
  seams: List<SavedSeam> = [],
}

// The page that was worked on last comes first.
pub data Shelf is Json { pages: List<SavedPage> = [] }

pub fn Shelf.find(self, id: Str) -> read SavedPage? { @pages.first_where(page => page.id == id) }

// Saves a page in place of `seen`, the version that the poet was working from, and returns it as
// it's saved. If the shelf has some other version, that stays, and this one takes `spare_id`.
pub fn Shelf.put(edit self, page: SavedPage, seen: SavedPage?, spare_id: Str) -> SavedPage {
  // No work is lost. The only version that may go is the one that the poet saw and changed.
  claim every other in old @pages { some(other) == seen or @pages.has(other) }

  // Saving one page never loses or changes another, and adds no copy unless two versions clash.
  spec clashes = any other in old @pages {
    other.id == page.id and other != page and some(other) != seen
  }

  claim result == SavedPage { ..page, id: result.id }
  claim if clashes { result.id == spare_id } else { result.id == page.id }
  claim if clashes {
    @pages == [result] + old @pages
  } else {
    @pages == [result] + (old @pages).filter(other => other.id != page.id)
  }

  var saved = copy page
  if @pages.any(other => other.id == page.id and other != page and some(other) != seen) {
    saved.id = spare_id
  } else {
    @remove(page.id)
  }

  @pages.insert(0, saved)
  saved
}

pub fn Shelf.remove(edit self, id: Str) {
  claim @pages == (old @pages).filter(page => page.id != id)

  @pages.retain(page => page.id != id)
}

pub fn checked_cells(text: Str) -> List<Cell> {
  if text.size > most_bytes { fail Refusal.too_long }
  cells = passage.read(text)
  if cells.size > max_cells { fail Refusal.too_long }
  if not cells.any(cell => cell.is_letter()) { fail Refusal.empty }
  cells
}

table sign_of(mark: Mark) -> u8 {
  :undecided => '.'
  :kept      => 'k'
  :erased    => 'x'
}

// The page's source, or else its first few words.
pub fn SavedPage.title(self) -> Text {
  if not @source.is_empty() { return @source }
  @text.first_bytes(200).words().list().chunks(6).first()?.join(" ") else "Untitled"
}

// A new width changes nothing else, so the page has the same text, marks and gaps.
pub fn SavedPage.set_width(edit self, columns: Int) {
  claim self == SavedPage { ..old self, width: @width }
  claim if min_width <= columns <= max_width { @width == columns }

  @width = columns.clamp(min_width, max_width)
}

// Whether the page has just this sheet's marks and chosen gaps, cell for cell.
pub spec fn SavedPage.records(self, sheet: Sheet) -> Bool {
  @marks.size == sheet.marks.size
    and (every cell, mark in sheet.marks { @marks[cell] == sign_of(mark) })
    and (every saved in @seams {
      sheet.seams.get(saved.to) == Seam { from: saved.from, gap: saved.gap }
    })
    and every to, _ in sheet.seams {
      any saved in @seams { saved.to == to }
    }
}

pub fn SavedPage.with_marks_of(self, sheet: Sheet) -> SavedPage {
  claim result.records(sheet)
  claim result == SavedPage { ..self, marks: result.marks, seams: result.seams }

  var marks = ""
  for mark in sheet.marks { marks.push(sign_of(mark)) }
  SavedPage {
    ..self,
    marks,
    seams: sheet.seams.map((to, seam) => SavedSeam { from: seam.from, to, gap: seam.gap }),
  }
}

// This is none only if what was saved has been tampered with, so that its text isn't a passage.
pub fn SavedPage.sheet(self) -> Sheet? {
  claim (result is none) == (checked_cells(@text) fails _)
  claim if result is some(found) { found.cells == checked_cells(@text) }

  // A sheet that was saved comes back with every mark and gap on its own cell.
  claim if result is some(found) {
    every saved: Sheet {
      if @records(saved) and saved.cells.size == found.cells.size {
        found.marks == saved.marks and found.seams == saved.seams
      }
    }
  }

  var sheet = Sheet(checked_cells(@text) catch _ { return none })
  known = passage.Span { start: 0, end: min(@marks.size, sheet.marks.size) }.cells()
  sheet.paint(known.filter(cell => @marks[cell] == sign_of(:kept)), :kept)
  sheet.paint(known.filter(cell => @marks[cell] == sign_of(:erased)), :erased)

  prove every cell in 0..min(@marks.size, sheet.marks.size) {
    (sheet.marks[cell] is :kept) == (@marks[cell] == 'k')
      and (sheet.marks[cell] is :erased) == (@marks[cell] == 'x')
  }

  spec marks = sheet.marks
  for at, seam in @seams {
    invariant every to, set in sheet.seams {
      @seams[..at].has(SavedSeam { from: set.from, to, gap: set.gap })
    }

    invariant every done in @seams[..at] {
      if is_anchored(marks, done.to, Seam { from: done.from, gap: done.gap }) {
        sheet.seams.has(done.to)
      }
    }

    sheet.set_gap(seam.from, seam.to, seam.gap)
  }

  sheet
}

// Saving a sheet with the text that it was cut from, and opening that page, gives the same sheet.
pub proof fn sheet_comes_back(page: SavedPage, sheet: Sheet) {
  claim if checked_cells(page.text) returns cells and sheet.cells == cells {
    page.with_marks_of(sheet).sheet() == sheet
  }
}

pub proof fn shelf_comes_back(shelf: Shelf) {
  claim json.try_decode<Shelf>(json.encode(shelf)) == shelf
}
