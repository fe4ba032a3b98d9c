// Starts, opens and deletes pages.
import page
import widgets/dialog
import widgets/toasts

import ../rules/shelf { Refusal, SavedPage }
import ../samples/samples { Sample }
import ./desk
import ./dialogs
import ./wishing

// The draft outlasts its dialog, so that a stray click outside doesn't lose what was pasted.
pub var draft_text = ""
pub var draft_source = ""

pub live draft_refusal = refusal_of(@draft_text)

pub fn set_draft_text(text: Str) {
  // A sample's credit mustn't end up under someone else's words.
  is_from_sample = Sample.all.any(sample => sample.source() == @draft_source)
  if is_from_sample { @draft_source = "" }
  @draft_text = text
}

pub fn set_draft_source(source: Str) { @draft_source = source }

pub fn borrow(sample: Sample) {
  @draft_text =
    sample.text.split_text("\n\n").map(part => part.trim().replace("\n", " ")).join("\n\n")
  @draft_source = sample.source()
}

// Text that's pasted outside any field is offered as a new page.
pub fn hear_paste(event: TextEvent) {
  if event.in_text_field or event.text.is_blank() or dialogs.open is not none { return }
  event.prevent_default()
  set_draft_text(event.text)
  dialogs.show(:new_page)
}

pub action start_draft() {
  skip if running

  if @draft_refusal is not none or not await may_leave() { return }
  open(SavedPage {
    id: page.uuid(),
    source: @draft_source.trim(),
    text: @draft_text,
    width: desk.width,
  })

  @draft_text = ""
  @draft_source = ""
}

pub action reopen(saved: SavedPage) {
  skip if running

  if saved.id == desk.id { return dialogs.close() }
  if await may_leave() { open(saved) }
}

pub action delete(saved: SavedPage) {
  overlap if running

  desk.remove(saved.id)
  if await toasts.show_with_button("The page is deleted.", "Bring it back") { desk.restore(saved) }
}

fn open(saved: SavedPage) {
  desk.open(saved)
  wishing.set_phrase("")
  dialogs.close()
  Window.scroll("blotter", 0, 0)
}

fn may_leave() -> Bool {
  if not desk.is_unsaved { return true }
  await dialog.confirm(
    "Leave this page?",
    detail: "This browser couldn’t save your latest marks, so they’ll be lost.",
    accept: "Leave it",
    is_destructive: true,
  )
}

fn refusal_of(text: Str) -> Refusal? {
  _ = shelf.checked_cells(text) catch refusal { return refusal }
  none
}
