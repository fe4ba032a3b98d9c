// A page's drafts, of which one is open.
import json { Json }
import unicode

import ./draft { Draft, SavedSeam }
import ./shift { Shift }

pub const max_drafts = 12
pub const longest_name = 40
pub const first_name = "Draft 1"

pub type Refusal = full | only_one | gone | blank_name | long_name | taken_name

// Ids count up and are never used again, so an id also says where a deleted draft belongs.
pub type Drafts {
  pub readonly all: List<Draft>,
  pub readonly open_id: Int,
  pub readonly last_id: Int,
}
  claim 1 <= @all.size <= max_drafts
  claim any draft in @all { draft.id == @open_id }
  claim every draft in @all { draft.id <= @last_id }
  // allow(slow-guard): there are at most twelve.
  claim every later in 0..@all.size {
    every earlier in 0..later { @all[earlier].id < @all[later].id }
  }
  // This isn't required of what's read, or a newer Unicode could make a saved page unreadable.
  claim every method { not has_distinct_names(old @all) or has_distinct_names(@all) }

pub Drafts is Json

// No two names are the same, ignoring case.
pub spec fn has_distinct_names(all: [Draft]) -> Bool {
  every later in 0..all.size {
    every earlier in 0..later {
      unicode.name_key(all[earlier].name) != unicode.name_key(all[later].name)
    }
  }
}

pub fn Drafts.new(take marks: Text = "", take seams: List<SavedSeam> = []) -> Drafts {
  claim result.all == [Draft { id: 1, name: "Draft 1", marks: old marks, seams: old seams }]

  Drafts.only(Draft { id: 1, name: first_name, marks, seams })
}

pub fn Drafts.only(draft: Draft) -> Drafts {
  claim result.all == [draft]

  Drafts { all: [draft], open_id: draft.id, last_id: draft.id }
}

// The first of them is open. This is none if they're too few or too many.
pub fn Drafts.of(take all: List<Draft>, last_id: Int) -> Drafts? {
  proved require every later in 0..all.size {
    all[later].id <= last_id and every earlier in 0..later { all[earlier].id < all[later].id }
  }

  claim if result is some(made) { made.all == old all }

  if not (1 <= all.size <= max_drafts) { return none }
  Drafts { open_id: all[0].id, all, last_id }
}

pub fn Drafts.opened(self) -> read Draft {
  claim @all.has(result) and result.id == @open_id

  @all[@open_place()]
}

pub fn Drafts.find(self, id: Int) -> read Draft? { @all.first_where(draft => draft.id == id) }

fn Drafts.place_of(self, id: Int) -> Int? { @all.find_where(draft => draft.id == id) }

fn Drafts.open_place(self) -> Int { @place_of(@open_id) else panic("one draft is always open") }

// Gives the open draft the marks and gaps that `marked` has.
pub fn Drafts.mark_like(edit self, marked: Draft) {
  claim @open_id == old @open_id and @opened().is_marked_like(marked)

  // Nothing that's done in one draft changes another.
  claim @all.size == (old @all).size and every i, was in old @all {
    @all[i].id == was.id and @all[i].name == was.name and (was.id == @open_id or @all[i] == was)
  }

  place = @open_place()
  @all[place] = Draft { ..@all[place], marks: marked.marks, seams: marked.seams }
}

// Carries every draft over to the rejoined passage.
pub fn Drafts.carry(edit self, shift: Shift) {
  claim @open_id == old @open_id and @all.size == (old @all).size
  claim every i, was in old @all { @all[i] == was.carried(shift) }

  @all = @all.map(draft => draft.carried(shift))
}

// If that draft has gone, this opens the one that was before it, or else the first.
pub fn Drafts.open(edit self, id: Int) {
  claim identical(self, Drafts { ..old self, open_id: @open_id })
  claim every draft in @all { draft.id > id or draft.id <= @open_id <= id }
  claim if @all[0].id > id { @open_id == @all[0].id }

  @open_id = (@all.last_where(draft => draft.id <= id) else @all[0]).id
}

// Adds a draft at the end and opens it. It has the marks of `original`, or else none.
pub fn Drafts.add(edit self, original: Draft?) {
  claim fails == ((old @all).size == max_drafts)
  claim if fails { identical(self, old self) } else { @all == old @all + [@opened()] }
  claim if succeeds {
    @opened().marks == (original?.marks else "") and @opened().seams == (original?.seams else [])
  }

  if @all.size == max_drafts { fail Refusal.full }
  (id, name) = (@last_id + 1, @new_name())
  @all.push(Draft { ..(original else Draft { id, name }), id, name })
  @last_id = id
  @open_id = id
}

pub fn Drafts.rename(edit self, id: Int, typed: Str) {
  spec trimmed = unicode.trim(typed)
  claim succeeds
    == (any draft in old @all { draft.id == id }
      and 1 <= unicode.grapheme_count(trimmed) <= longest_name
      and every draft in old @all {
        draft.id == id or unicode.name_key(draft.name) != unicode.name_key(trimmed)
      })

  claim @open_id == old @open_id and @all.size == (old @all).size
  claim every i, was in old @all {
    @all[i] == if succeeds and was.id == id { Draft { ..was, name: trimmed } } else { was }
  }

  place = @place_of(id) else fail Refusal.gone
  name = unicode.trim(typed)
  length = unicode.grapheme_count(name)
  if length == 0 { fail Refusal.blank_name }
  if length > longest_name { fail Refusal.long_name }
  if has_name(@all.filter(draft => draft.id != id), name) { fail Refusal.taken_name }
  @all[place].name = name
}

// Returns the draft, so that it can be brought back.
pub fn Drafts.delete(edit self, id: Int) -> Draft {
  claim succeeds == ((old @all).size > 1 and any draft in old @all { draft.id == id })
  claim if fails { identical(self, old self) }
  claim if succeeds { @all == (old @all).filter(draft => draft.id != id) }
  claim if succeeds { result.id == id and (old @all).has(result) }
  claim old @open_id == id or @open_id == old @open_id

  place = @place_of(id) else fail Refusal.gone
  if @all.size == 1 { fail Refusal.only_one }
  deleted = copy @all[place]
  if id == @open_id {
    @open_id = @all[if place > 0 { place - 1 } else { 1 }].id
  }

  @all.retain(draft => draft.id != id)
  deleted
}

// Puts a deleted draft back in its place. Returns false if there's no room, or its place is taken.
pub fn Drafts.restore(edit self, deleted: Draft) -> Bool {
  claim result
    == ((old @all).size < max_drafts and every draft in old @all { draft.id != deleted.id })
  claim if not result { identical(self, old self) }
  claim @open_id == old @open_id and every draft in old @all { @all.has(draft) }
  claim if result {
    @all.size == (old @all).size + 1 and any draft in @all {
      draft.id == deleted.id
        and draft.is_marked_like(deleted)
        and (draft.name == deleted.name or has_name(old @all, deleted.name))
    }
  }

  if @all.size == max_drafts or @place_of(deleted.id) is not none { return false }
  name = if has_name(@all, deleted.name) { @new_name() } else { deleted.name }
  place = @all.find_where(draft => draft.id > deleted.id) else @all.size
  @all.insert(place, Draft { ..deleted, name })
  @last_id = max(@last_id, deleted.id)
  true
}

fn Drafts.new_name(self) -> Text {
  claim not has_name(@all, result)

  var number = 1
  while has_name(@all, "Draft {number}") { number += 1 }
  "Draft {number}"
}

pub fn has_name(all: [Draft], name: Str) -> Bool {
  all.any(draft => unicode.name_key(draft.name) == unicode.name_key(name))
}
