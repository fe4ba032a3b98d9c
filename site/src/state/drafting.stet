// Adds, opens, renames and deletes the page's drafts.
import widgets/toasts

import ../rules/draft { Draft }
import ../rules/drafts { Refusal, longest_name, max_drafts }
import ../rules/rejoining
import ../rules/saved_page { SavedPage }
import ./desk
import ./saving

pub fn open(id: Int) { desk.amend(page => page.drafts.open(id)) }

pub fn add_copy() { add(desk.drafts.opened()) }

pub fn add_blank() { add(none) }

fn add(original: Draft?) {
  desk.amend(page => page.drafts.add(original)) catch refusal {
    toasts.show(explain(refusal), kind: :warning)
  }
}

// Returns the reason, if the name is refused.
pub fn rename(id: Int, name: Str) -> Text? {
  desk.amend(page => page.drafts.rename(id, name)) catch refusal { return explain(refusal) }
  none
}

pub action delete(id: Int) {
  overlap if running

  deleted = remove(id) catch refusal { return toasts.show(explain(refusal), kind: :warning) }

  from = copy desk.page
  if not await toasts.show_with_button("“{deleted.name}” is deleted.", "Bring it back") { return }
  if not bring_back(deleted, from) {
    toasts.show(
      "Its page is full, gone or rejoined, so “{deleted.name}” is now a page of its own in My pages."
    )
  }
}

// Returns the draft as it was last saved, by any tab.
fn remove(id: Int) -> Draft {
  (seen, spare) = (copy desk.page, saving.new_spare())
  saving.change(
    it => it.amend(seen, spare, page => page.drafts.delete(id)),
    amended => desk.take_up(amended.page),
  ).outcome
}

// Returns false if it had to become a page of its own.
fn bring_back(deleted: Draft, from: SavedPage) -> Bool {
  spare = saving.new_spare()
  home = saving.change(
    it => {
      (draft, its_page) = rejoining.follow(deleted, from, it)
      it.bring_back(draft, its_page, spare)
    },
    saved => if saved.id == desk.id { desk.take_up(saving.shelf.newest(desk.page)) },
  )

  home.id == from.id
}

fn explain(refusal: Refusal) -> Text {
  match refusal {
    :full => "A page holds {max_drafts} drafts. Delete one to make room for another."
    :only_one => "A page needs at least one draft."
    :gone => "That draft has been deleted in another tab."
    :blank_name => "A draft needs a name."
    :long_name => "That’s too long. A name has at most {longest_name} characters."
    :taken_name => "Another draft has that name."
  }
}
