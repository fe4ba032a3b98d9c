fn names(drafts: Drafts) -> List<Text> { drafts.all.map(draft => draft.name) }

test "a name's length is what a reader counts, and its case and white space don't tell it apart" {
  var drafts = Drafts()
  drafts.add(none)
  drafts.rename(1, "e\u{301}".repeat(40))
  expect drafts.rename(2, "É".repeat(40)) fails Refusal.taken_name
  expect drafts.rename(2, "👩‍🚀".repeat(41)) fails Refusal.long_name
  expect drafts.rename(2, "\u{a0}\u{3000}") fails Refusal.blank_name
  drafts.rename(2, "\u{a0}DRAFT 2\u{3000}")
  drafts.rename(1, "draft 1")
  drafts.add(none)
  expect names(drafts) == ["draft 1", "DRAFT 2", "Draft 3"]
}

table Typed | text: Str {
  tide      | "Tide"
  loud      | " TIDE "
  second    | "draft 2"
  third     | "Draft 3"
  blank     | " "
}

type Step = add(is_copy: Bool) | open(u8) | mark(u8) | rename(u8, Typed) | delete(u8) | restore(u8)

// The model keeps a deleted draft in its list, hidden, so that it has a place to come back to.
data Row { name: Text, marks: Text, is_hidden: Bool = false, deleted: Draft? = none }

fn is_taken(rows: [Row], name: Str) -> Bool {
  rows.any(row => not row.is_hidden and row.name.lower_ascii() == name.lower_ascii())
}

fn free_name(rows: [Row]) -> Text {
  List.filled_by(13, i => "Draft {i + 1}").first_where(name => not is_taken(rows, name))
    else panic("there are at most twelve")
}

fn places(rows: [Row], is_hidden: Bool) -> List<Int> {
  List.filled_by(rows.size, i => i).filter(i => rows[i].is_hidden == is_hidden)
}

test "drafts agree with a plain list, whatever is done to them" (
  steps: List<Step>,
  is_crowded: Bool,
) {
  var drafts = Drafts(), rows: List<Row> = [Row { name: "Draft 1", marks: "" }], open = 0
  for step in List.filled(if is_crowded { 10 } else { 0 }, Step.add(false)) + steps {
    (shown, hidden) = (places(rows, false), places(rows, true))
    match step {
      :add(is_copy) => {
        original: Draft? = if is_copy { copy drafts.opened() } else { none }
        if shown.size == 12 {
          expect drafts.add(original) fails Refusal.full
        } else {
          drafts.add(original)
          rows.push(Row {
            name: free_name(rows),
            marks: if is_copy { rows[open].marks } else { "" },
          })

          open = rows.size - 1
        }
      }
      :open(pick) => {
        drafts.open(drafts.all[pick % shown.size].id)
        open = shown[pick % shown.size]
      }
      :mark(pick) => {
        drafts.mark_like(Draft { id: 0, name: "", marks: "{pick}" })
        rows[open].marks = "{pick}"
      }
      :rename(pick, typed) => {
        _ = drafts.rename(drafts.all[pick % shown.size].id, typed.text) catch _ {}
        var others = copy rows
        others.remove(shown[pick % shown.size])
        if not typed.text.is_blank() and not is_taken(others, typed.text.trim()) {
          rows[shown[pick % shown.size]].name = typed.text.trim()
        }
      }
      :delete(pick) => {
        at = pick % shown.size
        if shown.size == 1 {
          expect drafts.delete(drafts.all[at].id) fails Refusal.only_one
        } else {
          rows[shown[at]].deleted = drafts.delete(drafts.all[at].id)
          rows[shown[at]].is_hidden = true
          if open == shown[at] {
            open = shown[if at == 0 { 1 } else { at - 1 }]
          }
        }
      }
      :restore(pick) => if not hidden.is_empty() {
        at = hidden[pick % hidden.size]
        expect drafts.restore(rows[at].deleted else panic("it was deleted")) == (shown.size < 12)
        if shown.size == 12 { continue }
        if is_taken(rows, rows[at].name) { rows[at].name = free_name(rows) }
        rows[at].is_hidden = false
      }
    }

    expect drafts.all.map(draft => (draft.name, draft.marks))
      == rows.filter(row => not row.is_hidden).map(row => (row.name, row.marks))
    expect drafts.opened().name == rows[open].name
  }
}
