// Says how the page works, and lists its keys.
import widgets/dialog
import widgets/shortcuts

import ../state/commands
import ../state/dialogs

pub view HelpDialog() {
  <dialog.Dialog class="roomy" aria-labelledby="help-heading" on.close={dialogs.close()}>
    // Otherwise Close would take the focus, and a small screen would open scrolled to the end.
    <h2 id="help-heading" tabindex="-1" autofocus>"How it works"</h2>
    <div class="columns">
      <div class="stack">
        <p>
          "An erasure poem is what’s left when most of a page has been blacked out. Its letters stay in their order, and none is added."
        </p>
        <p>
          <b>"Brush. "</b>
          "Tap or drag to keep or erase. Tap again to take a mark off. A finger or a pen paints if it sets off sideways, and scrolls if it sets off up or down."
        </p>
        <p>
          <b>"Rejoin. "</b>
          "If a PDF has left you “beauti- ful”, choose “Rejoin broken words” under Page. Untick any word that should keep its hyphen. Your marks stay on their letters, and each word names any draft whose poem it would change."
        </p>
        <p>
          <b>"Wish. "</b>
          "Type a phrase to light up ways of finding it. None of them uses an erased letter or breaks up a word that you’ve kept."
        </p>
        <p>
          <b>"Browse. "</b>
          "The list of words covers the part of the page that has a bracket beside it. Press a word to keep it."
        </p>
        <p>
          <b>"Draft. "</b>
          "Try a passage up to twelve ways. Above the poem you can switch drafts, copy one or start a blank one, and the pencil renames or deletes them. Each has its own marks and undo."
        </p>
        <p>
          <b>"Compare. "</b>
          "Pick another draft under the poem, and its letters are outlined in violet. You can take any of its lines that doesn’t need an erased letter or disturb a kept one."
        </p>
        <p class="hint">
          "With the focus on the page, the arrows move the brush, Space taps it, and Shift with an arrow drags it."
        </p>
      </div>
      <shortcuts.Sheet class="wide-only" commands={commands.all}/>
    </div>
    <footer><button on.click={dialogs.close()}>"Close"</button></footer>
  </dialog.Dialog>
}
