// The poem so far, in which each gap can be changed.
import icons { Icon }

import ../rules/poem { Word }
import ../rules/sheet { Gap }
import ../state/comparing
import ../state/desk
import ../state/exporting
import ./compare_panel { ComparePanel }
import ./draft_bar { DraftBar }

table describe(gap: Gap) -> Str {
  :space      => "space"
  :line_break => "new line"
  :joined     => "joined"
}

table following(gap: Gap) -> Gap {
  :space      => :line_break
  :line_break => :joined
  :joined     => :space
}

pub view PoemPanel() {
  live fragments = poem.fragments(desk.sheet)

  <section class="panel" aria-labelledby="poem-heading">
    <DraftBar/>
    <header>
      <h2 id="poem-heading">"Your poem"</h2>
      <button class="ghost small" disabled={@fragments.is_empty()} on.click={exporting.copy_poem()}>
        <Icon name={icons.clipboard}/>"Copy"
      </button>
    </header>
    if comparing.draft is not none { <h3 class="draft-name">{desk.drafts.opened().name}</h3> }
    if @fragments.is_empty() {
      <p class="blank">"Nothing is kept yet. Brush a word on the page, or wish for a phrase."</p>
    } else {
      <p class="poem">
        for i, fragment in @fragments {
          next = @fragments.get(i + 1)
          <span class="fragment">
            {fragment.text}
            if next is some(after) { <GapButton before={fragment} after={after}/> }
          </span>
          if next?.gap is some(:line_break) { <br/> }
        }
      </p>
      <Tally/>
    }
    if @fragments.size > 1 {
      <p class="hint">"Press a gap in the poem to make it a new line, a join or a space."</p>
    }
  </section>
  if not comparing.others.is_empty() { <ComparePanel/> }
}

// It comes before its line break, so that it stays under the pointer as it's pressed again.
view GapButton(before: Word, after: Word) {
  <button
    class="plain gap {after.gap.name}"
    aria-label="Gap after {before.text}: {describe(after.gap)}"
    on.click={desk.set_gap(before.last, after.first, following(after.gap))}
  >
    if after.gap is :space { " " }
  </button>
}

view Tally() {
  <p class="hint tally">
    "{desk.sheet.letters_marked(:kept).with_noun("letter", "letters")} kept, "
    "{desk.sheet.letters_marked(:erased).with_commas()} erased, "
    "{desk.sheet.letters_marked(:undecided).with_commas()} undecided."
  </p>
}
