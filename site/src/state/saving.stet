// Keeps the shelf in the browser's storage, which every tab shares. It holds on to changes that
// there was no room for, and brings the desk up to date with what other tabs have saved.
import json
import page
import storage
import widgets/toasts

import ../rules/backlog { Backlog }
import ../rules/rejoining
import ../rules/saved_page { SavedPage }
import ../rules/shelf { Shelf, Spare }
import ./desk

const storage_key = "shelf"

live slot = storage.slot(storage_key, Shelf {}, on.outside_change: catch_up())

// Once a save has failed, the slot hears no more of other tabs, and its `change` fails for good if
// they've saved. So changes gather here until `save_backlog` gets them through.
var backlog: Backlog? = none

pub live is_unsaved = @backlog is not none
pub live shelf = if @backlog is some(unsaved) { unsaved.mine } else { @slot.value }

// Every change to the shelf is made here, so each one also tries to save the backlog. `show` puts
// the outcome on the desk before that, since saving the backlog may bring in other tabs' work.
pub fn change<R: Owned, E>(make_change: pure fn(edit Shelf) -> R fails E, show: fn(R)) -> R
    fails E {
  outcome = save_or_hold(make_change)
  show(outcome)
  save_backlog()
  outcome
}

// A change that saves one page, and tells her if that clashed with another version of it.
pub fn put<E>(put_page: pure fn(edit Shelf, Spare) -> SavedPage fails E, show: fn(SavedPage))
    fails E {
  spare = new_spare()
  _ = change(
    it => put_page(edit it, spare),
    saved => {
      tell_of_clash([saved], spare)
      show(saved)
    },
  )
}

pub fn new_spare() -> Spare { Spare { prefix: page.uuid() } }

fn save_or_hold<R: Owned, E>(make_change: pure fn(edit Shelf) -> R fails E) -> R fails E {
  if edit @backlog is some(unsaved) { return make_change(edit unsaved.mine) }
  outcome = @slot.change(make_change)
  if @slot.has_failed {
    @backlog = Backlog { base: stored() else Shelf {}, mine: @slot.value }
  }

  outcome
}

// Tries to save the backlog together with what other tabs have saved.
fn save_backlog() {
  unsaved = copy (@backlog else return)
  (theirs, spare) = (stored() else unsaved.base, new_spare())
  mine = unsaved.merged(theirs, spare)
  @slot.set(mine)
  @backlog = if @slot.has_failed { Backlog { base: theirs, mine } } else { none }
  tell_of_clash(@shelf.pages, spare)
  if @shelf.find(spare.id_for(desk.page)) is some(own_copy) { desk.follow_copy(own_copy.id) }
  catch_up()
}

// This is none if what's there can't be read.
fn stored() -> Shelf? {
  json.try_decode<Shelf>(Storage.get(:local, storage_key) else return Shelf {})
}

fn tell_of_clash(saved: [SavedPage], spare: Spare) {
  if saved.any(it => spare.is_id_of(it)) {
    toasts.show("That page had been changed meanwhile, so both versions are in My pages.")
  }
}

// Has the desk take up a version of its page that was saved elsewhere.
fn catch_up() {
  var theirs = copy (@shelf.find(desk.id) else return)
  if theirs.text != desk.page.text and rejoining.shift_between(desk.page, theirs) is none {
    if theirs.sheet() is not none { desk.load(theirs) }
    return
  }

  draft = copy desk.drafts.opened()
  theirs.drafts.open(draft.id)
  if theirs.drafts.open_id != draft.id { toasts.show("“{draft.name}” was deleted in another tab.") }
  desk.take_up(theirs)
}
