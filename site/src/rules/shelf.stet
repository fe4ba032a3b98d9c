// The pages that are saved in the browser.
import json { Json }

import ./breaks
import ./draft { Draft, SavedSeam }
import ./drafts { Drafts }
import ./layout { Width, max_width, min_width }
import ./passage { Cell, max_cells }
import ./poem
import ./sheet { Sheet }
import ./shift { Shift }

// No passage that fits is anywhere near this long, so a pasted novel is refused without being read.
const most_bytes = 40 * max_cells

pub type Refusal = empty | too_long

// Rejoining would have changed a poem that its question didn't name.
pub data Unwarned {}

pub data SavedPage { key id: Text, source: Text, text: Text, width: Width, drafts: Drafts }

pub SavedPage is Json {
  version = 2
  fn upgrade(take old: SavedPageV1) -> SavedPage {
    SavedPage {
      id: old.id,
      source: old.source,
      text: old.text,
      width: old.width,
      drafts: Drafts(marks: old.marks, seams: old.seams),
    }
  }
}

// A page as it was saved before there were drafts.
data SavedPageV1 {
  key id: Text,
  source: Text,
  text: Text,
  width: Width,
  marks: Text = "",
  seams: List<SavedSeam> = [],
}

pub SavedPageV1 is Json

// The page that was worked on last comes first.
pub data Shelf { pages: List<SavedPage> = [] }

pub Shelf is Json { is_saved = true }

// When two versions of a page clash, both stay, and this tab's gets a spare id. `prefix` is new for
// each save, so such an id is never taken, and shows which save made it.
pub data Spare { prefix: Text }

pub fn Spare.id_for(self, page: SavedPage) -> Text { @prefix + page.id }

pub fn Spare.is_id_of(self, page: SavedPage) -> Bool { page.id.starts_with(@prefix) }

pub fn Shelf.find(self, id: Str) -> read SavedPage? { @pages.first_where(page => page.id == id) }

// Saves a page in place of `seen`, the version that the poet was working from, and returns it as
// it's saved. If the shelf has some other version, that stays, and this one gets a spare id.
pub fn Shelf.put(edit self, page: SavedPage, seen: SavedPage?, spare: Spare) -> SavedPage {
  // No work is lost. The only version that may go is the one that the poet saw and changed.
  claim every other in old @pages { some(other) == seen or @pages.has(other) }

  // Saving one page never loses or changes another, and adds no copy unless two versions clash.
  spec clashes = any other in old @pages {
    other.id == page.id and other != page and some(other) != seen
  }

  claim result == SavedPage { ..page, id: result.id }
  claim if clashes { result.id == spare.id_for(page) } else { result.id == page.id }
  claim if clashes {
    @pages == [result] + old @pages
  } else {
    @pages == [result] + (old @pages).filter(other => other.id != page.id)
  }

  var saved = copy page
  if @pages.any(other => other.id == page.id and other != page and some(other) != seen) {
    saved.id = spare.id_for(page)
  } else {
    @remove(page.id)
  }

  @pages.insert(0, saved)
  saved
}

// The saved version of a page, which another tab may have changed since it was seen.
fn Shelf.stored(self, seen: SavedPage) -> SavedPage {
  @pages.first_where(page => page.id == seen.id and page.text == seen.text) else seen
}

// The same, but open at the draft that's open in `seen`, since each tab keeps its own.
pub fn Shelf.newest(self, seen: SavedPage) -> SavedPage {
  var page = @stored(seen)
  page.drafts.open(seen.drafts.open_id)
  page
}

// Makes a change to the newest version of a page, so that it spares what other tabs have done, and
// returns the page as it's saved.
pub fn Shelf.amend<E>(
  edit self,
  seen: SavedPage,
  spare: Spare,
  make_change: pure fn(edit SavedPage) fails E,
) -> SavedPage fails E {
  var page = @newest(seen)
  make_change(edit page)
  @put(page, @stored(seen), spare)
}

// Gives the draft that's open in `seen` the marks and gaps of `marked`, and returns the page as
// it's saved. If that draft has been changed or deleted since it was seen, both versions of the
// page stay.
pub fn Shelf.put_marks(edit self, seen: SavedPage, marked: Draft, spare: Spare) -> SavedPage {
  claim @pages.has(result) and result.text == seen.text
  claim result.drafts.open_id == seen.drafts.open_id and result.drafts.opened().has_marks_of(marked)

  // No work is lost. The only marks that may go are those that the poet saw and changed.
  claim every other in old @pages {
    every draft in other.drafts.all {
      was_seen = other.id == seen.id
        and draft.id == seen.drafts.open_id
        and draft.has_marks_of(seen.drafts.opened())
      was_seen or any now in @pages { now.id == other.id and now.drafts.all.has(draft) }
    }
  }

  // What's been done to the other drafts, to a name or to the width is no clash.
  claim if (old self).has_only(seen)
      and (any draft in (old self).stored(seen).drafts.all {
        draft.id == seen.drafts.open_id and draft.has_marks_of(seen.drafts.opened())
      }) {
    result.id == seen.id
  }

  theirs = @newest(seen).drafts.opened()
  agrees = theirs.has_marks_of(seen.drafts.opened()) or theirs.has_marks_of(marked)
  if theirs.id == seen.drafts.open_id and agrees {
    return @amend(seen, spare, newest => newest.drafts.mark_like(marked))
  }

  var mine = copy seen
  mine.drafts.mark_like(marked)
  @put(mine, copy seen, spare)
}

// Whether no other page has this one's id, which only tampering could bring about.
spec fn Shelf.has_only(self, seen: SavedPage) -> Bool {
  every other in @pages { other.id != seen.id or other == @stored(seen) }
}

// Returns the newest version of the draft, and its page as it's saved without it.
pub fn Shelf.delete_draft(edit self, seen: SavedPage, id: Int, spare: Spare) -> (Draft, SavedPage) {
  var page = @newest(seen)
  deleted = page.drafts.delete(id)
  (deleted, @put(page, @stored(seen), spare))
}

// A deleted draft and its page, once they've followed any words that have been rejoined since.
// They stay as they were if that would change its poem.
pub fn Shelf.follow(self, deleted: Draft, from: SavedPage) -> (Draft, SavedPage) {
  claim result.1.id == from.id

  // The question before rejoining can't have named a draft that wasn't there.
  claim result.1.poem_of(result.0) == from.poem_of(deleted)
  claim if result.1.text == from.text {
    result.0 == deleted
  } else {
    from.shift_to(result.1) is some(shift) and result.0 == deleted.carried(shift)
  }

  if @find(from.id) is some(now) and now.text != from.text and from.shift_to(now) is some(shift) {
    carried = deleted.carried(shift)
    if now.poem_of(carried) == from.poem_of(deleted) { return (carried, now) }
  }

  (deleted, from)
}

// Returns a deleted draft to its page, or else saves it as a page of its own, with a spare
// id. Either way it returns the page that the draft is now in.
pub fn Shelf.bring_back(edit self, deleted: Draft, from: SavedPage, spare: Spare) -> SavedPage {
  claim @pages.has(result) and any draft in result.drafts.all { draft.has_marks_of(deleted) }
  claim result.text == from.text

  // No other draft is lost or changed.
  claim every other in old @pages {
    every draft in other.drafts.all {
      any now in @pages { now.id == other.id and now.drafts.all.has(draft) }
    }
  }

  stored = @stored(from)
  var page = copy stored
  if @pages.has(stored) and page.drafts.restore(deleted) { return @put(page, stored, spare) }
  alone = SavedPage { ..stored, id: spare.id_for(stored), drafts: Drafts.only(deleted) }
  @pages.insert(0, alone)
  alone
}

pub fn Shelf.remove(edit self, id: Str) {
  claim @pages == (old @pages).filter(page => page.id != id)

  @pages.retain(page => page.id != id)
}

pub fn checked_cells(text: Str) -> List<Cell> {
  if text.size > most_bytes { fail Refusal.too_long }
  cells = passage.read(text)
  if cells.size > max_cells { fail Refusal.too_long }
  if not cells.any(cell => cell.is_letter()) { fail Refusal.empty }
  cells
}

// The page's source, or else its first few words.
pub fn SavedPage.title(self) -> Text {
  if not @source.is_empty() { return @source }
  @text.first_bytes(200).words().list().chunks(6).first()?.join(" ") else "Untitled"
}

// A new width changes nothing else, so the page has the same text, and each draft its marks and
// gaps.
pub fn SavedPage.set_width(edit self, columns: Int) {
  claim self == SavedPage { ..old self, width: @width }
  claim if min_width <= columns <= max_width { @width == columns }

  @width = columns.clamp(min_width, max_width)
}

// Takes out the breaks of the words whose ids are ticked, and keeps every draft's marks on their
// letters. `named` has the ids of the drafts whose poems the poet was told would change.
pub fn SavedPage.rejoin(edit self, ticked: Set<Int>, named: Set<Int>) {
  claim every i, was in (old @drafts).all {
    named.has(was.id) or @poem_of(@drafts.all[i]) == (old self).poem_of(was)
  }

  claim if fails { identical(self, old self) }
  claim if succeeds {
    self == SavedPage { ..old self, text: breaks.rejoined(old @text, ticked), drafts: @drafts }
  }

  claim @drafts.open_id == (old @drafts).open_id and @drafts.all.size == (old @drafts).all.size
  claim fails or any shift: Shift {
    shift.before.cells == passage.read(old @text)
      and shift.after.cells == passage.read(@text)
      and every i, was in (old @drafts).all { @drafts.all[i] == was.carried(shift) }
  }

  var rejoined = SavedPage { ..self, text: breaks.rejoined(@text, ticked) }
  rejoined.drafts.carry(Shift.of_rejoining(@text, rejoined.text))
  for i, was in @drafts.all {
    if not named.has(was.id) and rejoined.poem_of(rejoined.drafts.all[i]) != @poem_of(was) {
      fail Unwarned {}
    }
  }

  self = rejoined
}

fn SavedPage.poem_of(self, draft: Draft) -> Text {
  poem.text(draft.sheet_like(Sheet(passage.read(@text))))
}

// This is none unless the other page's passage is this one's, but for words that are rejoined.
pub fn SavedPage.shift_to(self, other: SavedPage) -> Shift? {
  claim if result is some(shift) {
    shift.before.cells == passage.read(@text) and shift.after.cells == passage.read(other.text)
  }

  Shift.between(try @sheet(), try other.sheet())
}

// The page with this sheet's marks and gaps in its open draft.
pub fn SavedPage.with_marks_of(self, sheet: Sheet) -> SavedPage {
  claim result.drafts.opened().records(sheet)
  claim result == SavedPage { ..self, drafts: result.drafts }
  claim result.drafts.open_id == @drafts.open_id
  claim every draft in @drafts.all { draft.id == @drafts.open_id or result.drafts.all.has(draft) }

  var marked = copy self
  marked.drafts.mark_like(@drafts.opened().with_marks_of(sheet))
  marked
}

// The open draft's sheet. This is none only if what was saved has been tampered with, so that its
// text isn't a passage.
pub fn SavedPage.sheet(self) -> Sheet? {
  claim (result is none) == (checked_cells(@text) fails _)
  claim if result is some(found) { found.cells == checked_cells(@text) }

  // A sheet that was saved comes back with every mark and gap on its own cell.
  claim if result is some(found) {
    every saved: Sheet {
      if @drafts.opened().records(saved) and saved.cells.size == found.cells.size {
        found.marks == saved.marks and found.seams == saved.seams
      }
    }
  }

  @drafts.opened().sheet_like(Sheet(checked_cells(@text) catch _ { return none }))
}

// Saving a sheet with the text that it was cut from, and opening that page, gives the same sheet.
pub proof fn sheet_comes_back(page: SavedPage, sheet: Sheet) {
  claim if checked_cells(page.text) returns cells and sheet.cells == cells {
    page.with_marks_of(sheet).sheet() == sheet
  }
}

pub proof fn shelf_comes_back(shelf: Shelf) {
  claim json.try_decode<Shelf>(json.encode(shelf)) == shelf
}
