// A page as it's saved: a passage, with its source, its width and its drafts.
import json { Json }

import ./draft { SavedSeam }
import ./drafts { Drafts }
import ./layout { Width, max_width, min_width }
import ./passage { checked_cells }
import ./sheet { Sheet }

pub data SavedPage { key id: Text, source: Text, text: Text, width: Width, drafts: Drafts }

pub SavedPage is Json {
  version = 2
  fn upgrade(take old: SavedPageV1) -> SavedPage {
    SavedPage {
      id: old.id,
      source: old.source,
      text: old.text,
      width: old.width,
      drafts: Drafts(marks: old.marks, seams: old.seams),
    }
  }
}

// A page as it was saved before there were drafts.
data SavedPageV1 {
  key id: Text,
  source: Text,
  text: Text,
  width: Width,
  marks: Text = "",
  seams: List<SavedSeam> = [],
}

pub SavedPageV1 is Json

// The page's source, or else its first few words.
pub fn SavedPage.title(self) -> Text {
  if not @source.is_empty() { return @source }
  @text.first_bytes(200).words().list().chunks(6).first()?.join(" ") else "Untitled"
}

// A new width changes nothing else, so the page has the same text, and each draft its marks and
// gaps.
pub fn SavedPage.set_width(edit self, columns: Int) {
  claim self == SavedPage { ..old self, width: @width }
  claim if min_width <= columns <= max_width { @width == columns }

  @width = columns.clamp(min_width, max_width)
}

// The page with this sheet's marks and gaps in its open draft.
pub fn SavedPage.with_marks_of(self, sheet: Sheet) -> SavedPage {
  claim result.drafts.opened().records(sheet)
  claim result == SavedPage { ..self, drafts: result.drafts }
  claim result.drafts.open_id == @drafts.open_id
  claim every draft in @drafts.all { draft.id == @drafts.open_id or result.drafts.all.has(draft) }

  var marked = copy self
  marked.drafts.mark_like(@drafts.opened().with_marks_of(sheet))
  marked
}

// The open draft's sheet. This is none only if what was saved has been tampered with, so that its
// text isn't a passage.
pub fn SavedPage.sheet(self) -> Sheet? {
  claim (result is none) == (checked_cells(@text) fails _)
  claim if result is some(found) { found.cells == checked_cells(@text) }

  // A sheet that was saved comes back with every mark and gap on its own cell.
  claim if result is some(found) {
    every saved: Sheet {
      if @drafts.opened().records(saved) and saved.cells.size == found.cells.size {
        found.marks == saved.marks and found.seams == saved.seams
      }
    }
  }

  @drafts.opened().sheet_like(Sheet(checked_cells(@text) catch _ { return none }))
}

// Saving a sheet with the text that it was cut from, and opening that page, gives the same sheet.
pub proof fn sheet_comes_back(page: SavedPage, sheet: Sheet) {
  claim if checked_cells(page.text) returns cells and sheet.cells == cells {
    page.with_marks_of(sheet).sheet() == sheet
  }
}
