// Switches between the page's drafts, and adds new ones.
import icons { Icon }

import ../state/commands
import ../state/desk
import ../state/dialogs
import ../state/drafting

pub view DraftBar() {
  <div class="draft-bar" role="group" aria-label="Drafts">
    <div class="picker">
      <select
        id="open-draft"
        aria-label="Open draft"
        value={desk.drafts.open_id}
        on.change={drafting.open(value)}
        on.keydown={commands.hear_in_list(event)}
      >
        for draft in desk.drafts.all { <option value={draft.id}>{draft.name}</option> }
      </select>
      <button
        class="ghost icon"
        aria-label="Rename or delete drafts"
        data-tip="Rename or delete drafts"
        on.click={dialogs.show(:drafts)}
      >
        <Icon name={icons.pencil}/>
      </button>
    </div>
    <button class="small" on.click={drafting.add_copy()}>"Copy this draft"</button>
    <button class="small" on.click={drafting.add_blank()}>"Blank draft"</button>
  </div>
}
