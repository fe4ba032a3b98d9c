// Lists the pages that are saved in this browser.
import icons { Icon }
import widgets/dialog

import ../rules/drafts
import ../rules/poem
import ../rules/saved_page { SavedPage }
import ../state/desk
import ../state/dialogs
import ../state/pages
import ../state/saving

pub view ShelfDialog() {
  <dialog.Dialog class="roomy" aria-labelledby="shelf-heading" on.close={dialogs.close()}>
    <h2 id="shelf-heading">"My pages"</h2>
    <p class="hint">
      if saving.shelf.pages.is_empty() {
        "Nothing is saved yet. A page appears here once you’ve marked it or pasted it."
      } else {
        "These are saved in this browser, and nowhere else."
      }
    </p>
    <ul tabindex="-1">
      for saved in saving.shelf.pages { <Entry saved={saved}/> }
    </ul>
    <footer><button on.click={dialogs.close()}>"Close"</button></footer>
  </dialog.Dialog>
}

view Entry(saved: SavedPage) {
  live sheet = saved.sheet()
  live verse = if @sheet is some(sheet) { poem.on_one_line(sheet) } else { "" }
  live name = saved.drafts.opened().name

  <li>
    <button class="plain entry" disabled={@sheet is none} on.click={pages.reopen(saved)}>
      <span class="verse">
        if @verse.is_empty() { <i>"Nothing kept yet"</i> } else { {@verse} }
      </span>
      <small>
        {saved.title()} if saved.id == desk.id { " (open)" }
      </small>
      if saved.drafts.all.size > 1 {
        <small>"{saved.drafts.all.size} drafts, at “{@name}”"</small>
      } else if @name != drafts.first_name {
        <small>"“{@name}”"</small>
      }
    </button>
    <button class="ghost icon" aria-label="Delete {saved.title()}" on.click={pages.delete(saved)}>
      <Icon name={icons.trash}/>
    </button>
  </li>
}
