// Lists the page's drafts, so that any of them can be renamed or deleted.
import icons { Icon }
import widgets/dialog

import ../rules/draft { Draft }
import ../rules/poem
import ../state/desk
import ../state/dialogs
import ../state/drafting

pub view DraftsDialog() {
  <dialog.Dialog class="roomy" aria-labelledby="drafts-heading" on.close={dialogs.close()}>
    <h2 id="drafts-heading" tabindex="-1" autofocus>"Drafts of this page"</h2>
    if desk.drafts.all.size == 1 { <p class="hint">"A page’s only draft can’t be deleted."</p> }
    <ul tabindex="-1">
      for draft in desk.drafts.all { <Row draft={draft}/> }
    </ul>
    <footer><button on.click={dialogs.close()}>"Close"</button></footer>
  </dialog.Dialog>
}

view Row(draft: Draft) {
  var is_renaming = false

  live verse = poem.on_one_line(draft.sheet_like(desk.sheet))

  <li>
    if @is_renaming {
      <NameForm
        draft={draft}
        on.done={
          @is_renaming = false
          Window.focus("rename-{draft.id}")
        }
      />
    } else {
      <div class="about">
        <b>
          {draft.name} if draft.id == desk.drafts.open_id { <small>" (open)"</small> }
        </b>
        <span class="first-words">
          if @verse.is_empty() { <i>"Nothing kept yet"</i> } else { {@verse} }
        </span>
      </div>
      <button
        id="rename-{draft.id}"
        class="small"
        aria-label="Rename {draft.name}"
        on.click={@is_renaming = true}
      >
        "Rename"
      </button>
      <button
        class="ghost icon"
        aria-label="Delete {draft.name}"
        disabled={desk.drafts.all.size == 1}
        on.click={drafting.delete(draft.id)}
      >
        <Icon name={icons.trash}/>
      </button>
    }
  </li>
}

view NameForm(draft: Draft, on.done) {
  var name = draft.name
  var problem: Text? = none

  fn save() {
    @problem = drafting.rename(draft.id, @name)
    if @problem is none { on.done() }
  }

  <form on.submit={save()}>
    <input
      autofocus
      aria-label="New name for {draft.name}"
      aria-invalid={@problem is not none}
      autocomplete="off"
      value={edit @name}
      on.input={@problem = none}
    />
    <button class="primary small">"Save"</button>
    <button type="button" class="small" on.click={on.done()}>"Cancel"</button>
    if @problem is some(problem) {
      <p class="hint" role="alert"><span class="danger">{problem}</span></p>
    }
  </form>
}
