// Asks which of the page's broken words to rejoin.
import widgets/dialog

import ../state/desk
import ../state/dialogs

// It's not a form, or Enter on a tick would rejoin the word that she meant to untick.
pub view RejoinDialog() {
  var ticked = Set.of(desk.broken_words.map(word => word.id))

  // Another tab may rejoin some of them meanwhile.
  live count = desk.broken_words.count(word => @ticked.has(word.id))

  <dialog.Dialog class="roomy rejoin" aria-labelledby="rejoin-heading" on.close={dialogs.close()}>
    <h2 id="rejoin-heading" tabindex="-1" autofocus>"Rejoin broken words?"</h2>
    <p class="hint">
      "The hyphens in the ticked words will go, in every draft, and Undo won’t bring them back. Untick any word that should keep its hyphen."
    </p>
    <ul aria-label="Broken words, as they will read">
      for word in desk.broken_words {
        <li>
          <label>
            <input
              type="checkbox"
              checked={@ticked.has(word.id)}
              on.change={if checked { @ticked.add(word.id) } else { @ticked.swap_remove(word.id) }}
            />
            {word.text}
          </label>
        </li>
      }
    </ul>
    <footer>
      <button on.click={dialogs.close()}>"Cancel"</button>
      <button
        class="primary"
        disabled={@count == 0}
        on.click={
          desk.rejoin(@ticked, Set())
          dialogs.close()
        }
      >
        "Rejoin"
      </button>
    </footer>
  </dialog.Dialog>
}
