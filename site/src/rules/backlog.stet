// The work that a tab couldn't save, and how it's put together with what other tabs have saved.
import ./draft { Draft }
import ./drafts { Drafts }
import ./saved_page { SavedPage }
import ./shelf { Shelf, Spare }

// `base` is what was in storage when this tab last looked, and `mine` is that with its own changes.
pub data Backlog { base: Shelf, mine: Shelf }

// The shelf with both sides' changes, where `theirs` is what's in storage now. If they clash on a
// page, both versions stay, and this tab's gets a spare id.
pub fn Backlog.merged(self, theirs: Shelf, spare: Spare) -> Shelf {
  claim keeps_new_marks(@mine, @base, result) and keeps_new_marks(theirs, @base, result)

  changed = @mine.pages.filter_map(page => @to_save(page, theirs, spare))
  Shelf { pages: changed + theirs.pages.filter(other => not @does_away_with(other, theirs)) }
}

// Each draft that this side has added or marked since `base` is in `after`, on the same passage.
spec fn keeps_new_marks(side: Shelf, base: Shelf, after: Shelf) -> Bool {
  every page in side.pages {
    every draft in page.drafts.all {
      (any was in base.pages { was.id == page.id and has_draft(was, page.text, draft) })
        or any now in after.pages { has_draft(now, page.text, draft) }
    }
  }
}

spec fn has_draft(page: SavedPage, text: Str, draft: Draft) -> Bool {
  page.text == text and drafts.has_marks(page.drafts.all, draft)
}

// What's saved for one of this tab's pages, or none if it has nothing to add to theirs.
fn Backlog.to_save(self, page: SavedPage, theirs: Shelf, spare: Spare) -> SavedPage? {
  if not @has_touched(page) { return none }
  other = theirs.find(page.id) else return if @is_unworked(page) { none } else { page }
  @combined(page, other) else SavedPage { ..page, id: spare.id_for(page) }
}

// Whether this tab has deleted their page as it stands, or saves it with more changes.
fn Backlog.does_away_with(self, other: SavedPage, theirs: Shelf) -> Bool {
  page = @mine.find(other.id) else return @is_unworked(other)
  @has_touched(page) and theirs.find(page.id) == other and @combined(page, other) is not none
}

// The page that this tab was last on counts, so that it stays first.
fn Backlog.has_touched(self, page: SavedPage) -> Bool {
  not @base.pages.has(page) or @mine.pages.first() == page
}

// Merely opening a draft isn't work, so it doesn't outweigh the other side's deleting the page.
fn Backlog.is_unworked(self, page: SavedPage) -> Bool {
  @base.find(page.id) is some(was) and has_work_of(page, was) and page.width == was.width
}

fn has_work_of(page: SavedPage, other: SavedPage) -> Bool {
  page.text == other.text and page.drafts.all == other.drafts.all
}

// One page with both sides' changes, or none if they clash. A rejoining clashes with any change to
// the drafts, since its question can't have named the poems that the other side made.
fn Backlog.combined(self, page: SavedPage, other: SavedPage) -> SavedPage? {
  was = @base.find(page.id) else return if has_work_of(page, other) { page } else { none }
  var both = if has_work_of(other, was) or has_work_of(other, page) {
    copy page
  } else if has_work_of(page, was) {
    copy other
  } else if page.text == was.text and other.text == was.text {
    SavedPage { ..page, drafts: try Drafts.merged(was.drafts, page.drafts, other.drafts) }
  } else {
    return none
  }

  both.width = if page.width == was.width { other.width } else { page.width }
  both.drafts.open(page.drafts.open_id)
  both
}
