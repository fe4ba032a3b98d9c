// Keeps the shelf in the browser's storage, and holds on to changes that there was no room for.
import json
import storage

import ../rules/backlog { Backlog }
import ../rules/shelf { Shelf, Spare }
import ./desk

const storage_key = "shelf"

live slot = storage.slot(storage_key, Shelf {}, on.outside_change: desk.catch_up())

// Once a save has failed, the slot hears no more of other tabs, and its `change` fails for good if
// they've saved. So changes gather here until `save_backlog` gets them through.
pub var backlog: Backlog? = none

pub live is_unsaved = @backlog is not none
pub live shelf = if @backlog is some(unsaved) { unsaved.mine } else { @slot.value }

pub fn change<R: Owned, E>(make_change: pure fn(edit Shelf) -> R fails E) -> R fails E {
  if edit @backlog is some(unsaved) { return make_change(edit unsaved.mine) }
  outcome = @slot.change(make_change)
  if @slot.has_failed {
    @backlog = Backlog { base: stored() else Shelf {}, mine: @slot.value }
  }

  outcome
}

// Tries to save the backlog together with what other tabs have saved.
pub fn save_backlog(spare: Spare) {
  unsaved = copy (@backlog else return)
  theirs = stored() else unsaved.base
  mine = unsaved.merged(theirs, spare)
  @slot.set(mine)
  @backlog = if @slot.has_failed { Backlog { base: theirs, mine } } else { none }
}

// This is none if what's there can't be read.
fn stored() -> Shelf? {
  json.try_decode<Shelf>(Storage.get(:local, storage_key) else return Shelf {})
}
