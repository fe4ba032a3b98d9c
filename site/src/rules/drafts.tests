fn names(drafts: Drafts) -> List<Text> { drafts.all.map(draft => draft.name) }

test "a name's length is what a reader counts, and its case and white space don't tell it apart" {
  var drafts = Drafts()
  drafts.add(none)
  drafts.rename(1, "e\u{301}".repeat(40))
  expect drafts.rename(2, "É".repeat(40)) fails Refusal.taken_name
  expect drafts.rename(2, "👩‍🚀".repeat(41)) fails Refusal.long_name
  expect drafts.rename(2, "\u{a0}\u{3000}") fails Refusal.blank_name
  drafts.rename(2, "\u{a0}DRAFT 2\u{3000}")
  drafts.rename(1, "draft 1")
  drafts.add(none)
  expect names(drafts) == ["draft 1", "DRAFT 2", "Draft 3"]
}
