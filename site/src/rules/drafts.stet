// A page's drafts, of which one is open.
import json { Json }
import unicode

import ./draft { Draft, SavedSeam }

pub const max_drafts = 12
pub const longest_name = 40

pub type Refusal = full | gone | blank_name | long_name | taken_name

// Ids count up and are never used again, so an id also says where a deleted draft belongs.
pub type Drafts { pub readonly all: List<Draft>, pub readonly open_id: Int, last_id: Int }
  claim 1 <= @all.size <= max_drafts
  claim any draft in @all { draft.id == @open_id }
  claim every draft in @all { draft.id <= @last_id }
  // allow(slow-guard): there are at most twelve.
  claim every later in 0..@all.size {
    every earlier in 0..later { @all[earlier].id < @all[later].id }
  }
  // This isn't required of what's read, or a newer Unicode could make a saved page unreadable.
  claim every method { not has_distinct_names(old @all) or has_distinct_names(@all) }

pub Drafts is Json

// No two names are the same, ignoring case.
pub spec fn has_distinct_names(all: [Draft]) -> Bool {
  every later in 0..all.size {
    every earlier in 0..later {
      unicode.name_key(all[earlier].name) != unicode.name_key(all[later].name)
    }
  }
}

pub fn Drafts.new(take marks: Text = "", take seams: List<SavedSeam> = []) -> Drafts {
  claim result.all == [Draft { id: 1, name: "Draft 1", marks: old marks, seams: old seams }]

  Drafts.only(Draft { id: 1, name: "Draft 1", marks, seams })
}

pub fn Drafts.only(draft: Draft) -> Drafts {
  claim result.all == [draft]

  Drafts { all: [draft], open_id: draft.id, last_id: draft.id }
}

pub fn Drafts.opened(self) -> read Draft {
  claim @all.has(result) and result.id == @open_id

  @all[@open_place()]
}

fn Drafts.place_of(self, id: Int) -> Int? { @all.find_where(draft => draft.id == id) }

fn Drafts.open_place(self) -> Int { @place_of(@open_id) else panic("one draft is always open") }

// Gives the open draft the marks and gaps that `marked` has.
pub fn Drafts.mark_like(edit self, marked: Draft) {
  claim @open_id == old @open_id and @opened().has_marks_of(marked)

  // Nothing that's done in one draft changes another.
  claim @all.size == (old @all).size and every i, was in old @all {
    @all[i].id == was.id and @all[i].name == was.name and (was.id == @open_id or @all[i] == was)
  }

  place = @open_place()
  @all[place] = Draft { ..@all[place], marks: marked.marks, seams: marked.seams }
}

// If that draft has gone, this opens the one that was before it, or else the first.
pub fn Drafts.open(edit self, id: Int) {
  claim identical(self, Drafts { ..old self, open_id: @open_id })
  claim every draft in @all { draft.id > id or draft.id <= @open_id <= id }
  claim if @all[0].id > id { @open_id == @all[0].id }

  @open_id = (@all.last_where(draft => draft.id <= id) else @all[0]).id
}

// Adds a draft at the end and opens it. It has the marks of `original`, or else none.
pub fn Drafts.add(edit self, original: Draft?) {
  claim fails == ((old @all).size == max_drafts)
  claim if fails { identical(self, old self) } else { @all == old @all + [@opened()] }
  claim if succeeds {
    @opened().marks == (original?.marks else "") and @opened().seams == (original?.seams else [])
  }

  if @all.size == max_drafts { fail Refusal.full }
  (id, name) = (@last_id + 1, @new_name())
  @all.push(Draft { ..(original else Draft { id, name }), id, name })
  @last_id = id
  @open_id = id
}

pub fn Drafts.rename(edit self, id: Int, typed: Str) {
  spec trimmed = unicode.trim(typed)
  claim succeeds
    == (any draft in old @all { draft.id == id }
      and 1 <= unicode.grapheme_count(trimmed) <= longest_name
      and every draft in old @all {
        draft.id == id or unicode.name_key(draft.name) != unicode.name_key(trimmed)
      })

  claim @open_id == old @open_id and @all.size == (old @all).size
  claim every i, was in old @all {
    @all[i] == if succeeds and was.id == id { Draft { ..was, name: trimmed } } else { was }
  }

  place = @place_of(id) else fail Refusal.gone
  name = unicode.trim(typed)
  length = unicode.grapheme_count(name)
  if length == 0 { fail Refusal.blank_name }
  if length > longest_name { fail Refusal.long_name }
  if has_name(@all.filter(draft => draft.id != id), name) { fail Refusal.taken_name }
  @all[place].name = name
}

fn Drafts.new_name(self) -> Text {
  claim not has_name(@all, result)

  var number = 1
  while has_name(@all, "Draft {number}") { number += 1 }
  "Draft {number}"
}

fn has_name(all: [Draft], name: Str) -> Bool {
  all.any(draft => unicode.name_key(draft.name) == unicode.name_key(name))
}
