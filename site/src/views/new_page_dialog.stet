// Takes a pasted passage, or one of the samples.
import widgets/dialog

import ../rules/passage { Losses, max_cells }
import ../samples/samples { Sample }
import ../state/dialogs
import ../state/pages

const most_places = 5

pub view NewPageDialog() {
  <dialog.Dialog class="roomy" aria-labelledby="new-heading" on.close={dialogs.close()}>
    <h2 id="new-heading">"Start a new page"</h2>
    <form on.submit={pages.lay_out()}>
      <label>
        "Passage"
        <textarea
          autofocus
          placeholder="Paste a page of anything: a novel, a manual, a lease, a letter."
          value={pages.new_text}
          on.input={pages.set_new_text(value)}
        ></textarea>
      </label>
      <p class="hint" role="status"><Problem/></p>
      <div class="samples">
        <span class="hint">"Or borrow from"</span>
        for sample in Sample.all {
          <button type="button" class="small" on.click={pages.borrow(sample)}>
            {sample.title}
          </button>
        }
      </div>
      <label>
        "Source, to credit on the page"
        <input
          placeholder="Optional"
          maxlength="80"
          value={pages.new_source}
          on.input={pages.set_new_source(value)}
        />
      </label>
      <footer>
        <button type="button" on.click={dialogs.close()}>"Cancel"</button>
        <button class="primary" disabled={pages.new_refusal is not none}>"Lay it out"</button>
      </footer>
    </form>
  </dialog.Dialog>
}

view Problem() {
  match pages.new_refusal {
    some(:too_long) => <span class="danger">
      "That’s too long. A page holds {max_cells.with_commas()} characters, not counting spaces."
    </span>
    some(:empty) if not pages.new_text.is_blank() => <span class="danger">
      "That has no letters in it."
    </span>
    none if pages.new_losses.count > 0 => <LossWarning losses={pages.new_losses}/>
    else => "Any page that you’ve worked on stays in My pages."
  }
}

view LossWarning(losses: Losses) {
  <span class="warning losses">
    "{losses.count.with_noun("character", "characters")} can’t be read, and will be left out. "
    "Retype what’s missing, or lay it out as it is: "
    for i, place in losses.places[..min(losses.places.size, most_places)] key i {
      if i > 0 { ", " }
      "“" <bdi>{place}</bdi> "”"
    }
    if losses.places.size > most_places { " and more" }
    "."
  </span>
}
