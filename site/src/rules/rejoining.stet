// Rejoins a saved page's broken words, and carries over what was made before they were rejoined.
import ./breaks
import ./draft { Draft }
import ./passage
import ./poem
import ./saved_page { SavedPage }
import ./sheet { Sheet }
import ./shelf { Shelf }
import ./shift { Shift }

// Rejoining would have changed a poem that its question didn't name.
pub data Unwarned {}

// Takes out the breaks of the words whose ids are ticked, and keeps every draft's marks on their
// letters. `named` has the ids of the drafts whose poems the poet was told would change.
pub fn rejoin(edit page: SavedPage, ticked: Set<Int>, named: Set<Int>) {
  claim every i, was in (old page).drafts.all {
    named.has(was.id) or poem_of(page, page.drafts.all[i]) == poem_of(old page, was)
  }

  claim if fails { identical(page, old page) }
  claim if succeeds {
    page
      == SavedPage { ..old page, text: breaks.rejoined(old page.text, ticked), drafts: page.drafts }
  }

  claim page.drafts.open_id == (old page).drafts.open_id
    and page.drafts.all.size == (old page).drafts.all.size
  claim fails or any shift: Shift {
    shift.before.cells == passage.read(old page.text)
      and shift.after.cells == passage.read(page.text)
      and every i, was in (old page).drafts.all { page.drafts.all[i] == was.carried(shift) }
  }

  var rejoined = SavedPage { ..page, text: breaks.rejoined(page.text, ticked) }
  rejoined.drafts.carry(Shift.of_rejoining(page.text, rejoined.text))
  for i, was in page.drafts.all {
    if not named.has(was.id) and poem_of(rejoined, rejoined.drafts.all[i]) != poem_of(page, was) {
      fail Unwarned {}
    }
  }

  page = rejoined
}

// This is none unless the later page's passage is the earlier one's, but for words that are
// rejoined.
pub fn shift_between(earlier: SavedPage, later: SavedPage) -> Shift? {
  claim if result is some(shift) {
    shift.before.cells == passage.read(earlier.text)
      and shift.after.cells == passage.read(later.text)
  }

  Shift.between(try earlier.sheet(), try later.sheet())
}

// A deleted draft and its page, once they've followed any words that have been rejoined since.
// They stay as they were if that would change its poem.
pub fn follow(deleted: Draft, from: SavedPage, shelf: Shelf) -> (Draft, SavedPage) {
  claim result.1.id == from.id

  // The question before rejoining can't have named a draft that wasn't there.
  claim poem_of(result.1, result.0) == poem_of(from, deleted)
  claim if result.1.text == from.text {
    result.0 == deleted
  } else {
    shift_between(from, result.1) is some(shift) and result.0 == deleted.carried(shift)
  }

  if shelf.find(from.id) is some(now)
      and now.text != from.text
      and shift_between(from, now) is some(shift) {
    carried = deleted.carried(shift)
    if poem_of(now, carried) == poem_of(from, deleted) { return (carried, now) }
  }

  (deleted, from)
}

fn poem_of(page: SavedPage, draft: Draft) -> Text {
  poem.text(draft.sheet_like(Sheet(passage.read(page.text))))
}
