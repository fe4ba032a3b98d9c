const spare = Spare { prefix: "spare " }

// One side's changes to a page that has three drafts. Nothing is marked or named alike by both.
type Fate = left | marked | renamed | deleted
data Changes { fates: [Fate; 3], adds_draft: Bool, sets_width: Bool, deletes_page: Bool }

fn Changes.are_none(self) -> Bool {
  @fates.all(fate => fate is :left) and not @adds_draft and not @sets_width
}

fn page_of(id: Str) -> SavedPage {
  var three = Drafts()
  for _ in 0..2 { three.add(none) }
  SavedPage { id, source: "", text: "a b c", width: 40, drafts: three }
}

// `sign` is what this side marks and names its drafts with.
fn changed(changes: Changes, sign: Str, width: Int) -> SavedPage {
  var page = page_of("a")
  if changes.sets_width { page.set_width(width) }
  if changes.adds_draft { page.drafts.add(Draft { id: 0, name: "", marks: sign }) }
  for i, fate in changes.fates {
    page.drafts.open(i + 1)
    match fate {
      :left => {}
      :marked => page.drafts.mark_like(Draft { id: 0, name: "", marks: sign })
      :renamed => page.drafts.rename(i + 1, "{sign}{i}")
      :deleted => _ = page.drafts.delete(i + 1)
    }
  }

  page
}

// The names and marks of the drafts that both sides' changes leave, or none if they clash.
fn model_drafts(mine: Changes, theirs: Changes) -> List<(Text, Text)>? {
  if mine.adds_draft and theirs.adds_draft { return none }
  var all = List<(Text, Text)>()
  for i in 0..3 {
    match (mine.fates[i], theirs.fates[i]) {
      (:left, :left) => all.push(("Draft {i + 1}", ""))
      (:marked, :left) => all.push(("Draft {i + 1}", "k"))
      (:left, :marked) => all.push(("Draft {i + 1}", "x"))
      (:renamed, :left) => all.push(("k{i}", ""))
      (:left, :renamed) => all.push(("x{i}", ""))
      (:marked, :renamed) => all.push(("x{i}", "k"))
      (:renamed, :marked) => all.push(("k{i}", "x"))
      (:deleted, :left) | (:left, :deleted) | (:deleted, :deleted) => {}
      else => return none
    }
  }

  if mine.adds_draft { all.push(("Draft 4", "k")) }
  if theirs.adds_draft { all.push(("Draft 4", "x")) }
  if all.is_empty() { none } else { all }
}

test "two sides' changes come to what a slow model says" (mine: Changes, theirs: Changes) {
  // A page's last draft can't be deleted.
  my_page = changed(mine, "k", 21) catch _ { return }
  their_page = changed(theirs, "x", 22) catch _ { return }
  var unsaved = Backlog {
    base: Shelf { pages: [page_of("a"), page_of("b"), page_of("c")] },
    mine: Shelf { pages: [my_page, page_of("my new"), page_of("b")] },
  }

  var stored = Shelf { pages: [their_page, page_of("their new"), page_of("c")] }
  if mine.deletes_page { unsaved.mine.remove("a") }
  if theirs.deletes_page { stored.remove("a") }
  pages = unsaved.merged(stored, spare).pages
  expect pages.map(page => page.id).filter(id => not id.ends_with("a")) == ["my new", "their new"]
  versions = pages.filter(page => page.id.ends_with("a"))
  if mine.deletes_page or theirs.deletes_page {
    var wanted = List<SavedPage>()
    if not mine.deletes_page and not mine.are_none() { wanted.push(my_page) }
    if not theirs.deletes_page and not theirs.are_none() { wanted.push(their_page) }
    expect versions == wanted
  } else if model_drafts(mine, theirs) is some(wanted) {
    expect versions.map(page => page.id) == ["a"]
    expect versions[0].drafts.all.map(draft => (copy draft.name, copy draft.marks)) == wanted
    expect versions[0].width == if mine.sets_width { 21 } else { their_page.width }
  } else {
    expect versions == [SavedPage { ..my_page, id: "spare a" }, their_page]
  }
}

test "drafts that would be too many together, or share a name, stay as two versions" {
  var was = page_of("a")
  for _ in 0..8 { was.drafts.add(none) }
  var mine = copy was, theirs = copy was
  if each(true, false) {
    mine.drafts.rename(1, "Sea")
    theirs.drafts.rename(2, "SEA")
  } else {
    mine.drafts.add(none)
    expect theirs.drafts.restore(Draft { id: 0, name: "Old" })
  }

  unsaved = Backlog { base: Shelf { pages: [was] }, mine: Shelf { pages: [mine] } }
  expect unsaved.merged(Shelf { pages: [theirs] }, spare).pages
    == [SavedPage { ..mine, id: "spare a" }, theirs]
}
