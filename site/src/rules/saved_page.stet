// A page as it's saved: a passage, with its source, its width and its drafts.
import json { Json }

import ./breaks
import ./draft { Draft, SavedSeam }
import ./drafts { Drafts }
import ./layout { Width, max_width, min_width }
import ./passage { checked_cells }
import ./poem
import ./sheet { Sheet }
import ./shift { Shift }

// Rejoining would have changed a poem that its question didn't name.
pub data Unwarned {}

pub data SavedPage { key id: Text, source: Text, text: Text, width: Width, drafts: Drafts }

pub SavedPage is Json {
  version = 2
  fn upgrade(take old: SavedPageV1) -> SavedPage {
    SavedPage {
      id: old.id,
      source: old.source,
      text: old.text,
      width: old.width,
      drafts: Drafts(marks: old.marks, seams: old.seams),
    }
  }
}

// A page as it was saved before there were drafts.
data SavedPageV1 {
  key id: Text,
  source: Text,
  text: Text,
  width: Width,
  marks: Text = "",
  seams: List<SavedSeam> = [],
}

pub SavedPageV1 is Json

// The page's source, or else its first few words.
pub fn SavedPage.title(self) -> Text {
  if not @source.is_empty() { return @source }
  @text.first_bytes(200).words().list().chunks(6).first()?.join(" ") else "Untitled"
}

// A new width changes nothing else, so the page has the same text, and each draft its marks and
// gaps.
pub fn SavedPage.set_width(edit self, columns: Int) {
  claim self == SavedPage { ..old self, width: @width }
  claim if min_width <= columns <= max_width { @width == columns }

  @width = columns.clamp(min_width, max_width)
}

// Takes out the breaks of the words whose ids are ticked, and keeps every draft's marks on their
// letters. `named` has the ids of the drafts whose poems the poet was told would change.
pub fn SavedPage.rejoin(edit self, ticked: Set<Int>, named: Set<Int>) {
  claim every i, was in (old @drafts).all {
    named.has(was.id) or @poem_of(@drafts.all[i]) == (old self).poem_of(was)
  }

  claim if fails { identical(self, old self) }
  claim if succeeds {
    self == SavedPage { ..old self, text: breaks.rejoined(old @text, ticked), drafts: @drafts }
  }

  claim @drafts.open_id == (old @drafts).open_id and @drafts.all.size == (old @drafts).all.size
  claim fails or any shift: Shift {
    shift.before.cells == passage.read(old @text)
      and shift.after.cells == passage.read(@text)
      and every i, was in (old @drafts).all { @drafts.all[i] == was.carried(shift) }
  }

  var rejoined = SavedPage { ..self, text: breaks.rejoined(@text, ticked) }
  rejoined.drafts.carry(Shift.of_rejoining(@text, rejoined.text))
  for i, was in @drafts.all {
    if not named.has(was.id) and rejoined.poem_of(rejoined.drafts.all[i]) != @poem_of(was) {
      fail Unwarned {}
    }
  }

  self = rejoined
}

pub fn SavedPage.poem_of(self, draft: Draft) -> Text {
  poem.text(draft.sheet_like(Sheet(passage.read(@text))))
}

// This is none unless the other page's passage is this one's, but for words that are rejoined.
pub fn SavedPage.shift_to(self, other: SavedPage) -> Shift? {
  claim if result is some(shift) {
    shift.before.cells == passage.read(@text) and shift.after.cells == passage.read(other.text)
  }

  Shift.between(try @sheet(), try other.sheet())
}

// The page with this sheet's marks and gaps in its open draft.
pub fn SavedPage.with_marks_of(self, sheet: Sheet) -> SavedPage {
  claim result.drafts.opened().records(sheet)
  claim result == SavedPage { ..self, drafts: result.drafts }
  claim result.drafts.open_id == @drafts.open_id
  claim every draft in @drafts.all { draft.id == @drafts.open_id or result.drafts.all.has(draft) }

  var marked = copy self
  marked.drafts.mark_like(@drafts.opened().with_marks_of(sheet))
  marked
}

// The open draft's sheet. This is none only if what was saved has been tampered with, so that its
// text isn't a passage.
pub fn SavedPage.sheet(self) -> Sheet? {
  claim (result is none) == (checked_cells(@text) fails _)
  claim if result is some(found) { found.cells == checked_cells(@text) }

  // A sheet that was saved comes back with every mark and gap on its own cell.
  claim if result is some(found) {
    every saved: Sheet {
      if @drafts.opened().records(saved) and saved.cells.size == found.cells.size {
        found.marks == saved.marks and found.seams == saved.seams
      }
    }
  }

  @drafts.opened().sheet_like(Sheet(checked_cells(@text) catch _ { return none }))
}

// Saving a sheet with the text that it was cut from, and opening that page, gives the same sheet.
pub proof fn sheet_comes_back(page: SavedPage, sheet: Sheet) {
  claim if checked_cells(page.text) returns cells and sheet.cells == cells {
    page.with_marks_of(sheet).sheet() == sheet
  }
}
