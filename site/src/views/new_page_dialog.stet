// Takes a pasted passage, or one of the samples.
import widgets/dialog

import ../rules/passage { max_cells }
import ../samples/samples { Sample }
import ../state/dialogs
import ../state/pages

pub view NewPageDialog() {
  <dialog.Dialog class="roomy" aria-labelledby="new-heading" on.close={dialogs.close()}>
    <h2 id="new-heading">"Start a new page"</h2>
    <form on.submit={pages.start_draft()}>
      <label>
        "Passage"
        <textarea
          autofocus
          placeholder="Paste a page of anything: a novel, a manual, a lease, a letter."
          value={pages.draft_text}
          on.input={pages.set_draft_text(value)}
        ></textarea>
      </label>
      <p class="hint" role="status"><Problem/></p>
      <div class="samples">
        <span class="hint">"Or borrow from"</span>
        for sample in Sample.all {
          <button type="button" class="small" on.click={pages.borrow(sample)}>
            {sample.title}
          </button>
        }
      </div>
      <label>
        "Source, to credit on the page"
        <input
          placeholder="Optional"
          maxlength="80"
          value={pages.draft_source}
          on.input={pages.set_draft_source(value)}
        />
      </label>
      <footer>
        <button type="button" on.click={dialogs.close()}>"Cancel"</button>
        <button class="primary" disabled={pages.draft_refusal is not none}>"Lay it out"</button>
      </footer>
    </form>
  </dialog.Dialog>
}

view Problem() {
  match pages.draft_refusal {
    some(:too_long) => <span class="danger">
      "That’s too long. A page holds {max_cells.with_commas()} characters, not counting spaces."
    </span>
    some(:empty) if not pages.draft_text.is_blank() => <span class="danger">
      "That has no letters in it."
    </span>
    else => "Any page that you’ve worked on stays in My pages."
  }
}
