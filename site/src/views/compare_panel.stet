// Picks another draft to compare with, and shows its poem.
import icons { Icon }

import ../rules/line { Fault, Line, Verdict }
import ../rules/passage
import ../rules/poem { Word }
import ../rules/sheet { Sheet }
import ../state/commands
import ../state/comparing
import ../state/desk
import ../state/pointing

// No draft has this id.
const nothing = 0

pub view ComparePanel() {
  <section class="panel compare" aria-labelledby="compare-heading">
    <header><h2 id="compare-heading">"Compare with"</h2></header>
    <div class="picker">
      <select
        id="compared-draft"
        aria-label="Draft to compare with"
        value={desk.compared_id else nothing}
        on.change={if value == nothing { comparing.stop() } else { comparing.start(value) }}
        on.keydown={commands.hear_in_list(event)}
      >
        <option value={nothing}>"No other draft"</option>
        for other in comparing.others { <option value={other.id}>{other.name}</option> }
      </select>
      if comparing.draft is not none {
        <button
          class="ghost icon"
          aria-label="Stop comparing"
          data-tip="Stop comparing"
          on.click={
            comparing.stop()
            Window.focus("compared-draft")
          }
        >
          <Icon name={icons.x}/>
        </button>
      }
    </div>
    if comparing.draft is some(draft) {
      <h3 class="draft-name"><span class="swatch"></span>{draft.name}</h3>
      if comparing.lines.is_empty() { <p class="hint">"Nothing is kept in that draft."</p> }
      <Lines/>
    }
  </section>
}

view Lines() {
  live words = poem.words(desk.sheet)

  <ol class="lines">
    for i, shown in comparing.lines {
      reason = match comparing.verdicts[i] {
        :free => none
        :already_kept => some("It’s already in your poem.")
        :refused(fault, cell) => some(explain(fault, cell, desk.sheet, comparing.sheet, @words))
      }

      <LineRow shown={shown} reason={reason}/>
    }
  </ol>
}

// The button isn't quite disabled, so that it can still take the focus and light its line.
view LineRow(shown: Line, reason: Text?) {
  <li
    on.pointermove={pointing.point_at(:line(shown.first))}
    on.pointerleave={pointing.point_at(none)}
    on.focusin={pointing.point_at(:line(shown.first))}
    on.focusout={pointing.point_at(none)}
  >
    <p id="line-{shown.first}" class="line">{shown.text}</p>
    <button
      class="small"
      aria-disabled={reason is not none}
      aria-describedby="line-{shown.first} reason-{shown.first}"
      on.click={if reason is none { comparing.take_line(shown) }}
    >
      "Take this line"
    </button>
    <p id="reason-{shown.first}" class="hint reason">{reason else ""}</p>
  </li>
}

// `words` are those of the open draft's poem.
fn explain(fault: Fault, cell: Int, open: Sheet, source: Sheet, words: [Word]) -> Text {
  around = passage.word_around(open.cells, cell)
  printed = around.spelling(open.cells)
  at = words.partition_point(word => word.last < cell)
  match fault {
    :erased if around.end - around.start == 1 => "It needs the erased “{printed}”."
    :erased => "It needs an erased letter, the “{open.cells[cell].glyph}” of “{printed}”."
    :jumps => {
      jumped = passage.Span { start: cell, end: words[at].last + 1 }.cells()
        .filter(other => open.is_kept(other) and not source.is_kept(other))
      "It jumps “{open.spelling(jumped)}”."
    }
    :splits => "It would split “{words[at].text}”."
    :grows => "It would grow “{words[at].text}”."
    :inside_join => "It takes from inside “{words[at].text}”."
    :rest_of_word => "It takes from “{printed}”, which has a kept letter."
  }
}
