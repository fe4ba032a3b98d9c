// The work that a tab couldn't save, and how it's put together with what other tabs have saved.
// A merge goes from the whole shelf down to a page, its drafts and one draft, in this file's order.
import ./draft { Draft }
import ./drafts { Drafts, has_distinct_names, has_name }
import ./saved_page { SavedPage }
import ./shelf { Shelf, Spare }

// `base` is what was in storage when this tab last looked, and `mine` is that with its own changes.
pub data Backlog { base: Shelf, mine: Shelf }

// The shelf with both sides' changes, where `theirs` is what's in storage now. If they clash on a
// page, both versions stay, and this tab's gets a spare id.
pub fn Backlog.merged(self, theirs: Shelf, spare: Spare) -> Shelf {
  claim keeps_new_marks(@mine, @base, result) and keeps_new_marks(theirs, @base, result)

  changed = @mine.pages.filter_map(page => @to_save(page, theirs, spare))
  Shelf { pages: changed + theirs.pages.filter(other => not @does_away_with(other, theirs)) }
}

// Each draft that this side has added or marked since `base` is in `after`, on the same passage.
spec fn keeps_new_marks(side: Shelf, base: Shelf, after: Shelf) -> Bool {
  every page in side.pages {
    every draft in page.drafts.all {
      is_old = any was in base.pages {
        was.id == page.id
          and was.text == page.text
          and is_listed_with_its_marks(draft, was.drafts.all)
      }

      is_old or any now in after.pages {
        now.text == page.text and is_listed_with_its_marks(draft, now.drafts.all)
      }
    }
  }
}

// Whether the draft in `all` that has this one's id has its marks and gaps too.
spec fn is_listed_with_its_marks(draft: Draft, all: [Draft]) -> Bool {
  any other in all { other.id == draft.id and other.is_marked_like(draft) }
}

// What's saved for one of this tab's pages, or none if it has nothing to add to theirs.
fn Backlog.to_save(self, page: SavedPage, theirs: Shelf, spare: Spare) -> SavedPage? {
  if not @has_touched(page) { return none }
  other = theirs.find(page.id) else return if @is_unworked(page) { none } else { page }
  @merged_page(page, other) else SavedPage { ..page, id: spare.id_for(page) }
}

// Whether this tab has deleted their page as it stands, or saves it with more changes.
fn Backlog.does_away_with(self, other: SavedPage, theirs: Shelf) -> Bool {
  page = @mine.find(other.id) else return @is_unworked(other)
  @has_touched(page) and theirs.find(page.id) == other and @merged_page(page, other) is not none
}

// The page that this tab was last on counts, so that it stays first.
fn Backlog.has_touched(self, page: SavedPage) -> Bool {
  not @base.pages.has(page) or @mine.pages.first() == page
}

// Merely opening a draft isn't work, so it doesn't outweigh the other side's deleting the page.
fn Backlog.is_unworked(self, page: SavedPage) -> Bool {
  @base.find(page.id) is some(was)
    and have_same_text_and_drafts(page, was)
    and page.width == was.width
}

// One page with both sides' changes, or none if they clash. A rejoining clashes with any change to
// the drafts, since its question can't have named the poems that the other side made.
fn Backlog.merged_page(self, page: SavedPage, other: SavedPage) -> SavedPage? {
  was = @base.find(page.id)
    else return if have_same_text_and_drafts(page, other) { page } else { none }
  var both = if have_same_text_and_drafts(other, was) or have_same_text_and_drafts(other, page) {
    copy page
  } else if have_same_text_and_drafts(page, was) {
    copy other
  } else if page.text == was.text and other.text == was.text {
    SavedPage { ..page, drafts: try merged_drafts(was.drafts, page.drafts, other.drafts) }
  } else {
    return none
  }

  both.width = if page.width == was.width { other.width } else { page.width }
  both.drafts.open(page.drafts.open_id)
  both
}

fn have_same_text_and_drafts(page: SavedPage, other: SavedPage) -> Bool {
  page.text == other.text and page.drafts.all == other.drafts.all
}

// The drafts with the changes that two tabs have made to `base`. This is none if they changed one
// draft in ways that clash, or would leave too few drafts, too many, or two of one name.
fn merged_drafts(base: Drafts, mine: Drafts, theirs: Drafts) -> Drafts? {
  claim if result is some(both) {
    has_distinct_names(both.all) and every draft in mine.all + theirs.all {
      is_listed_with_its_marks(draft, base.all) or is_listed_with_its_marks(draft, both.all)
    }
  }

  var all = List<Draft>()
  by_id = (mine.all + theirs.all).sorted_by(draft => draft.id)
  for at, next in by_id {
    invariant has_distinct_names(all)
    invariant every done in all { at > 0 and done.id <= by_id[at - 1].id }
    invariant every done in all {
      merged_draft(base.find(done.id), mine.find(done.id), theirs.find(done.id)) == :agreed(done)
    }

    invariant every done in by_id[..at] {
      is_listed_with_its_marks(done, base.all) or is_listed_with_its_marks(done, all)
    }

    id = next.id
    if all.last()?.id == some(id) { continue }
    :agreed(outcome) = merged_draft(base.find(id), mine.find(id), theirs.find(id)) else return none
    agreed = outcome else continue
    if has_name(all, agreed.name) { return none }
    all.push(agreed)
  }

  Drafts.of(all, max(mine.last_id, theirs.last_id))
}

// What two tabs' changes to a draft come to. It's none where the draft isn't there.
type Merge = agreed(Draft?) | clash

// One tab may rename a draft while the other marks it. Any other two changes clash.
fn merged_draft(base: Draft?, mine: Draft?, theirs: Draft?) -> Merge {
  if mine == base { return :agreed(theirs) }
  if theirs == base or theirs == mine { return :agreed(mine) }
  (some(was), some(first), some(second)) = (base, mine, theirs) else return :clash
  marks_agree =
    first.is_marked_like(was) or second.is_marked_like(was) or first.is_marked_like(second)
  names_agree = first.name == was.name or second.name == was.name or first.name == second.name
  if not (marks_agree and names_agree) { return :clash }
  marked = if first.is_marked_like(was) { second } else { first }
  :agreed(Draft { ..marked, name: if first.name == was.name { second.name } else { first.name } })
}
