// Adds and opens the page's drafts.
import widgets/toasts

import ../rules/draft { Draft }
import ../rules/drafts { Refusal, max_drafts }
import ./desk

pub fn open(id: Int) { desk.amend(page => page.drafts.open(id)) }

pub fn add_copy() { add(desk.drafts.opened()) }

pub fn add_blank() { add(none) }

fn add(original: Draft?) {
  desk.amend(page => page.drafts.add(original)) catch refusal {
    toasts.show(explain(refusal), kind: :warning)
  }
}

fn explain(refusal: Refusal) -> Text {
  match refusal {
    :full => "A page holds {max_drafts} drafts. Delete one to make room for another."
  }
}
