// The pages that are saved in the browser.
import json { Json }

import ./draft { Draft }
import ./drafts { Drafts }
import ./saved_page { SavedPage }

// The page that was worked on last comes first.
pub data Shelf { pages: List<SavedPage> = [] }

pub Shelf is Json { is_saved = true }

// When two versions of a page clash, both stay, and this tab's gets a spare id. `prefix` is new for
// each save, so such an id is never taken, and shows which save made it.
pub data Spare { prefix: Text }

pub fn Spare.id_for(self, page: SavedPage) -> Text { @prefix + page.id }

pub fn Spare.is_id_of(self, page: SavedPage) -> Bool { page.id.starts_with(@prefix) }

pub fn Shelf.find(self, id: Str) -> read SavedPage? { @pages.first_where(page => page.id == id) }

// Saves a page in place of `seen`, the version that the poet was working from, and returns it as
// it's saved. If the shelf has some other version, that stays, and this one gets a spare id.
pub fn Shelf.put(edit self, page: SavedPage, seen: SavedPage?, spare: Spare) -> SavedPage {
  // No work is lost. The only version that may go is the one that the poet saw and changed.
  claim every other in old @pages { some(other) == seen or @pages.has(other) }

  // Saving one page never loses or changes another, and adds no copy unless two versions clash.
  spec clashes = any other in old @pages {
    other.id == page.id and other != page and some(other) != seen
  }

  claim result == SavedPage { ..page, id: result.id }
  claim if clashes { result.id == spare.id_for(page) } else { result.id == page.id }
  claim if clashes {
    @pages == [result] + old @pages
  } else {
    @pages == [result] + (old @pages).filter(other => other.id != page.id)
  }

  var saved = copy page
  if @pages.any(other => other.id == page.id and other != page and some(other) != seen) {
    saved.id = spare.id_for(page)
  } else {
    @remove(page.id)
  }

  @pages.insert(0, saved)
  saved
}

// The saved version of a page, which another tab may have changed since it was seen.
fn Shelf.stored(self, seen: SavedPage) -> SavedPage {
  @pages.first_where(page => page.id == seen.id and page.text == seen.text) else seen
}

// The same, but open at the draft that's open in `seen`, since each tab keeps its own.
pub fn Shelf.newest(self, seen: SavedPage) -> SavedPage {
  var page = @stored(seen)
  page.drafts.open(seen.drafts.open_id)
  page
}

// A page as it's saved after a change, and what that change returned.
pub data Amended<R> { page: SavedPage, outcome: R }

// Makes a change to the newest version of a page, so that it spares what other tabs have done.
pub fn Shelf.amend<R, E>(
  edit self,
  seen: SavedPage,
  spare: Spare,
  make_change: pure fn(edit SavedPage) -> R fails E,
) -> Amended<R> fails E {
  var page = @newest(seen)
  outcome = make_change(edit page)
  Amended { page: @put(page, @stored(seen), spare), outcome }
}

// Gives the draft that's open in `seen` the marks and gaps of `marked`, and returns the page as
// it's saved. If that draft has been changed or deleted since it was seen, both versions of the
// page stay.
pub fn Shelf.put_marks(edit self, seen: SavedPage, marked: Draft, spare: Spare) -> SavedPage {
  claim @pages.has(result) and result.text == seen.text
  claim result.drafts.open_id == seen.drafts.open_id
    and result.drafts.opened().is_marked_like(marked)

  // No work is lost. The only marks that may go are those that the poet saw and changed.
  claim every other in old @pages {
    every draft in other.drafts.all {
      was_seen = other.id == seen.id
        and draft.id == seen.drafts.open_id
        and draft.is_marked_like(seen.drafts.opened())
      was_seen or any now in @pages { now.id == other.id and now.drafts.all.has(draft) }
    }
  }

  // What's been done to the other drafts, to a name or to the width is no clash.
  claim if (old self).has_only(seen)
      and (any draft in (old self).stored(seen).drafts.all {
        draft.id == seen.drafts.open_id and draft.is_marked_like(seen.drafts.opened())
      }) {
    result.id == seen.id
  }

  theirs = @newest(seen).drafts.opened()
  agrees = theirs.is_marked_like(seen.drafts.opened()) or theirs.is_marked_like(marked)
  if theirs.id == seen.drafts.open_id and agrees {
    return @amend(seen, spare, newest => newest.drafts.mark_like(marked)).page
  }

  var mine = copy seen
  mine.drafts.mark_like(marked)
  @put(mine, copy seen, spare)
}

// Whether no other page has this one's id, which only tampering could bring about.
spec fn Shelf.has_only(self, seen: SavedPage) -> Bool {
  every other in @pages { other.id != seen.id or other == @stored(seen) }
}

// Returns a deleted draft to its page, or else saves it as a page of its own, with a spare
// id. Either way it returns the page that the draft is now in.
pub fn Shelf.bring_back(edit self, deleted: Draft, from: SavedPage, spare: Spare) -> SavedPage {
  claim @pages.has(result) and any draft in result.drafts.all { draft.is_marked_like(deleted) }
  claim result.text == from.text

  // No other draft is lost or changed.
  claim every other in old @pages {
    every draft in other.drafts.all {
      any now in @pages { now.id == other.id and now.drafts.all.has(draft) }
    }
  }

  stored = @stored(from)
  var page = copy stored
  if @pages.has(stored) and page.drafts.restore(deleted) { return @put(page, stored, spare) }
  alone = SavedPage { ..stored, id: spare.id_for(stored), drafts: Drafts.only(deleted) }
  @pages.insert(0, alone)
  alone
}

pub fn Shelf.remove(edit self, id: Str) {
  claim @pages == (old @pages).filter(page => page.id != id)

  @pages.retain(page => page.id != id)
}

pub proof fn shelf_comes_back(shelf: Shelf) {
  claim json.try_decode<Shelf>(json.encode(shelf)) == shelf
}
