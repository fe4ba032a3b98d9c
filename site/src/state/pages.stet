// Starts, opens and deletes pages.
import page
import router
import widgets/dialog
import widgets/toasts

import ../rules/drafts { Drafts }
import ../rules/passage { Losses, Refusal }
import ../rules/saved_page { SavedPage }
import ../samples/samples { Sample }
import ./desk
import ./dialogs
import ./saving
import ./wishing

// A new passage outlasts its dialog, so that a stray click outside doesn't lose what was pasted.
pub var new_text = ""
pub var new_source = ""

pub live new_refusal = refusal_of(@new_text)

// A passage that's refused may be a whole novel, which isn't worth reading through.
pub live new_losses = if @new_refusal is none { passage.losses(@new_text) } else { Losses {} }

live is_passage_her_own =
  not @new_text.is_blank() and not Sample.all.any(sample => sample.unwrapped() == @new_text)

task guard_unsaved_work {
  run while saving.is_unsaved or @is_passage_her_own

  await router.ask_before_leaving("Leave without saving?")
}

pub fn set_new_text(text: Str) {
  // A sample's credit mustn't end up under someone else's words.
  is_from_sample = Sample.all.any(sample => sample.source() == @new_source)
  if is_from_sample { @new_source = "" }
  @new_text = text
}

pub fn set_new_source(source: Str) { @new_source = source }

pub action borrow(sample: Sample) {
  skip if running

  if not await may_replace_passage() { return }
  @new_text = sample.unwrapped()
  @new_source = sample.source()
}

// Text that's pasted outside any field is offered as a new page.
pub fn hear_paste(event: TextEvent) {
  if event.in_text_field or event.text.is_blank() or dialogs.open is not none { return }
  event.prevent_default()
  offer_pasted(event.text)
}

action offer_pasted(text: Text) {
  skip if running

  dialogs.show(:new_page)
  if text != @new_text and await may_replace_passage() { set_new_text(text) }
}

pub action lay_out() {
  skip if running

  if @new_refusal is not none or not await may_leave() { return }
  open(SavedPage {
    id: page.uuid(),
    source: @new_source.trim(),
    text: @new_text,
    width: desk.width,
    drafts: Drafts(),
  })

  @new_text = ""
  @new_source = ""
}

pub action reopen(saved: SavedPage) {
  skip if running

  if saved.id == desk.id { return dialogs.close() }
  if await may_leave() { open(saved) }
}

pub action delete(saved: SavedPage) {
  overlap if running

  saving.change(it => it.remove(saved.id), _ => {})

  // This waits for the backlog's save, or it could open a page that another tab has deleted.
  if saved.id == desk.id { desk.load(desk.latest_page()) }
  if await toasts.show_with_button("The page is deleted.", "Bring it back") { bring_back(saved) }
}

fn bring_back(deleted: SavedPage) {
  saving.put(
    (it, spare) => it.put(deleted, none, spare),
    saved => {
      // The first page's stand-in has the same id, and gives way if it hasn't been touched.
      if saved.id == desk.id and saved != desk.page and saved.sheet() is not none {
        desk.load(saved)
      }
    },
  )
}

fn open(saved: SavedPage) {
  saving.put((it, spare) => it.amend(saved, spare, _ => {}).page, newest => desk.open(newest))
  wishing.set_phrase("")
  dialogs.close()
  Window.scroll("blotter", 0, 0)
}

fn may_leave() -> Bool {
  if not saving.is_unsaved { return true }
  await dialog.confirm(
    "Leave this page?",
    detail: "This browser couldn’t save your latest marks, so they’ll be lost.",
    accept: "Leave it",
    is_destructive: true,
  )
}

fn may_replace_passage() -> Bool {
  if not @is_passage_her_own { return true }
  await dialog.confirm(
    "Replace your passage?",
    detail: "You haven’t laid it out yet, so it’ll be lost.",
    accept: "Replace it",
    is_destructive: true,
  )
}

fn refusal_of(text: Str) -> Refusal? {
  _ = passage.checked_cells(text) catch refusal { return refusal }
  none
}
