// The pages that are saved in the browser.
import json { Json }

import ./layout { Width }
import ./passage { Cell, max_cells }
import ./sheet { Gap, Mark, Sheet }

// No passage that fits is anywhere near this long, so a pasted novel is refused without being read.
const most_bytes = 40 * max_cells

pub type Refusal = empty | too_long

pub data SavedSeam is Json { from: Int, to: Int, gap: Gap }

// `marks` has one character for each cell, which is much smaller than a list of names.
pub data SavedPage is Json {
  key id: Text,
  source: Text,
  text: Text,
  width: Width,
  marks: Text = "",
  seams: List<SavedSeam> = [],
}

// The page that was worked on last comes first.
pub data Shelf is Json { pages: List<SavedPage> = [] }

pub fn Shelf.find(self, id: Str) -> read SavedPage? { @pages.first_where(page => page.id == id) }

pub fn Shelf.put(edit self, take page: SavedPage) {
  // Saving one page never loses or changes another.
  claim @pages == [old page] + (old @pages).filter(other => other.id != (old page).id)

  @remove(page.id)
  @pages.insert(0, page)
}

pub fn Shelf.remove(edit self, id: Str) {
  claim @pages == (old @pages).filter(page => page.id != id)

  @pages.retain(page => page.id != id)
}

pub fn checked_cells(text: Str) -> List<Cell> {
  if text.size > most_bytes { fail Refusal.too_long }
  cells = passage.read(text)
  if cells.size > max_cells { fail Refusal.too_long }
  if not cells.any(cell => cell.is_letter()) { fail Refusal.empty }
  cells
}

table sign_of(mark: Mark) -> Str {
  :undecided => "."
  :kept      => "k"
  :erased    => "x"
}

// The page's source, or else its first few words.
pub fn SavedPage.title(self) -> Text {
  if not @source.is_empty() { return @source }
  @text.first_bytes(200).words().list().chunks(6).first()?.join(" ") else "Untitled"
}

pub fn SavedPage.with_marks_of(self, sheet: Sheet) -> SavedPage {
  SavedPage {
    ..self,
    marks: sheet.marks.map(mark => sign_of(mark)).join(""),
    seams: sheet.seams.map((to, seam) => SavedSeam { from: seam.from, to, gap: seam.gap }),
  }
}

// This is none only if what was saved has been tampered with, so that its text isn't a passage.
pub fn SavedPage.sheet(self) -> Sheet? {
  var sheet = Sheet(checked_cells(@text) catch _ { return none })
  for cell in 0..min(@marks.size, sheet.marks.size) {
    for mark in [Mark.kept, Mark.erased] {
      if @marks[cell] == sign_of(mark)[0] { sheet.paint([cell], mark) }
    }
  }

  for seam in @seams { sheet.set_gap(seam.from, seam.to, seam.gap) }
  sheet
}
