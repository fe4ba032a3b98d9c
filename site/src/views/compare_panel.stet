// Picks another draft to compare with, and shows its poem.
import icons { Icon }

import ../state/comparing
import ../state/desk

// No draft has this id.
const nothing = 0

pub view ComparePanel() {
  <section class="panel compare" aria-labelledby="compare-heading">
    <header><h2 id="compare-heading">"Compare with"</h2></header>
    <div class="picker">
      <select
        id="compared-draft"
        aria-label="Draft to compare with"
        value={desk.compared_id else nothing}
        on.change={desk.compare_with(if value == nothing { none } else { value })}
      >
        <option value={nothing}>"No other draft"</option>
        for other in comparing.others { <option value={other.id}>{other.name}</option> }
      </select>
      if comparing.draft is not none {
        <button
          class="ghost icon"
          aria-label="Stop comparing"
          data-tip="Stop comparing"
          on.click={
            desk.compare_with(none)
            Window.focus("compared-draft")
          }
        >
          <Icon name={icons.x}/>
        </button>
      }
    </div>
    if comparing.draft is some(draft) {
      <h3 class="draft-name"><span class="swatch"></span>{draft.name}</h3>
      if comparing.lines.is_empty() { <p class="hint">"Nothing is kept in that draft."</p> }
      <ol class="lines">
        for line in comparing.lines { <li><p class="line">{line.text}</p></li> }
      </ol>
    }
  </section>
}
