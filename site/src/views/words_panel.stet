// Lists the words that can still be found in one stretch of the page.
import icons { Icon }
import widgets/tabs

import ../rules/offers { Stretch }
import ../rules/way { Cut }
import ../state/browsing
import ../state/desk
import ../state/pointing

table title(cut: Cut) -> Str {
  :whole    => "Whole"
  :inside   => "Hidden"
  :stitched => "Stitched"
}

table explain(cut: Cut) -> Str {
  :whole    => "Words that are still standing, in reading order."
  :inside   => "Words inside longer ones, like the ear in heart."
  :stitched => "Words made of pieces that lie close together."
}

pub view WordsPanel() {
  <section class="panel" aria-labelledby="words-heading">
    <header><h2 id="words-heading">"Words still there"</h2></header>
    if browsing.index is some(index) {
      <StretchPicker index={index}/>
      <tabs.Tabs
        id="cuts"
        aria-label="Kinds of word"
        items={Cut.all}
        selected={browsing.cut}
        on.select={browsing.show_cut(value)}
      >
        view label(cut) {
          "{title(cut)} " <small>{browsing.all.count(offer => offer.cut == cut)}</small>
        }
      </tabs.Tabs>
      <tabs.Panel id="cuts"><WordList/></tabs.Panel>
    } else {
      <p class="hint">"No words are left. Undecide some letters to bring them back."</p>
    }
  </section>
}

view StretchPicker(index: Int) {
  <div class="picker">
    <select aria-label="Where to look" value={index} on.change={browsing.go_to(value)}>
      for i, stretch in browsing.stretches key i { <option value={i}>{describe(stretch)}</option> }
    </select>
    <button
      class="ghost icon"
      aria-label="Look earlier"
      disabled={index == 0}
      on.click={browsing.go_to(index - 1)}
    >
      <Icon name={icons.chevron_up}/>
    </button>
    <button
      class="ghost icon"
      aria-label="Look later"
      disabled={index == browsing.stretches.size - 1}
      on.click={browsing.go_to(index + 1)}
    >
      <Icon name={icons.chevron_down}/>
    </button>
  </div>
}

view WordList() {
  <p class="hint">
    if browsing.listed.is_empty() {
      "There are none of these here."
    } else {
      {explain(browsing.cut)}
    }
  </p>
  <ul class="words" tabindex="-1" aria-label="Words to keep">
    for offer in browsing.listed {
      <li>
        <button
          class="plain word"
          on.pointermove={pointing.point_at(:word(offer.word))}
          on.pointerleave={pointing.point_at(none)}
          on.focus={pointing.point_at(:word(offer.word))}
          on.blur={pointing.point_at(none)}
          on.click={browsing.keep(offer)}
        >
          {offer.way.spelling(desk.sheet, stitch_sign: "")}
        </button>
      </li>
    }
  </ul>
}

fn describe(stretch: Stretch) -> Text {
  match (stretch.after, stretch.before) {
    (some(after), some(before)) => "Between “{after}” and “{before}”"
    (some(after), none) => "After “{after}”"
    (none, some(before)) => "Before “{before}”"
    (none, none) => "On the whole page"
  }
}
