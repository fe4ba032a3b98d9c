// Looks for a phrase, and lists the ways to find it.
import ../rules/search { Setback }
import ../rules/way { Way }
import ../state/commands
import ../state/desk
import ../state/pointing
import ../state/wishing

const longest_phrase = 120

pub view WishPanel() {
  <section class="panel" aria-labelledby="wish-heading">
    <header><h2 id="wish-heading">"Wish for a phrase"</h2></header>
    <form
      on.focusin={pointing.point_at(none)}
      on.submit={
        wishing.keep_chosen()
        Window.focus("wish")
      }
    >
      <div class="field">
        <input
          id="wish"
          aria-label="Phrase to find"
          placeholder="Type what you hope is there"
          autocomplete="off"
          autocapitalize="none"
          maxlength={longest_phrase}
          value={wishing.phrase}
          on.input={wishing.set_phrase(value)}
          on.keydown.down.prevent={wishing.choose_next(1)}
          on.keydown.up.prevent={wishing.choose_next(-1)}
          on.keydown={commands.hear_in_empty_field(event, wishing.phrase)}
          on.keydown.escape={wishing.set_phrase("")}
        />
        if not wishing.ways.is_empty() {
          <button class="primary" aria-label="Keep this way">"Keep"</button>
        }
      </div>
      <p class="hint" role="status"><Status/></p>
      if not wishing.ways.is_empty() {
        <ol class="ways" aria-label="Ways to find it">
          for i, way in wishing.ways key i {
            <li>
              <WayButton way={way} is_chosen={i == wishing.chosen} on.choose={wishing.choose(i)}/>
            </li>
          }
        </ol>
      }
    </form>
  </section>
}

view Status() {
  if wishing.setback is some(setback) {
    {explain(setback, wishing.wish.words)}
  } else if wishing.is_wishing {
    "{wishing.ways.size.with_noun("way", "ways")} lit on the page."
  } else if not wishing.phrase.is_blank() {
    "Only letters and digits are looked for."
  } else if wishing.example is some(example) {
    "Try "
    <button
      type="button"
      class="link"
      on.click={
        wishing.set_phrase(example)
        Window.focus("wish")
      }
    >
      {example}
    </button>
  } else {
    "It lights up on the page as you type."
  }
}

view WayButton(way: Way, is_chosen: Bool, on.choose) {
  live first_line = desk.layout.spots[way.cells[0]].row + 1
  live last_line = desk.layout.spots[way.cells[way.cells.size - 1]].row + 1
  live lines = if @first_line == @last_line {
    "line {@first_line}"
  } else {
    "lines {@first_line}–{@last_line}"
  }

  live donors = way.words_cut_into(desk.sheet)
  live origin = if @donors.is_empty() { "whole words" } else { "from “{@donors.join(" ")}”" }

  <button type="button" class="plain way" aria-pressed={is_chosen} on.click={on.choose()}>
    <span class="spelling">{way.spelling(desk.sheet)}</span>
    <small>"{@origin}, {@lines}"</small>
  </button>
}

fn explain(setback: Setback, words: [Text]) -> Text {
  match setback {
    :already_kept => "That’s already in your poem."
    :stuck(0, _) => "“{words[0]}” can’t be spelled from what’s left."
    :stuck(count, _) => {
      found = words[..count].join(" ")
      "“{found}” is there, but “{words[count]}” can’t follow it in what’s left."
    }
  }
}
