// Asks which of the page's broken words to rejoin.
import widgets/dialog
import widgets/toasts

import ../rules/question
import ../state/desk
import ../state/dialogs

// It's not a form, or Enter on a tick would rejoin the word that she meant to untick.
pub view RejoinDialog() {
  live entries = question.entries(desk.page)
  var ticked = Set.of(desk.broken_words.map(word => word.id))

  // Another tab may rejoin some of them meanwhile.
  live count = @entries.count(word => @ticked.has(word.id))

  fn accept() {
    if desk.rejoin(@ticked, question.named(@entries, @ticked)) { return dialogs.close() }
    toasts.show("Another tab has changed a poem, so look over the list again.", kind: :warning)
  }

  <dialog.Dialog class="roomy rejoin" aria-labelledby="rejoin-heading" on.close={dialogs.close()}>
    <h2 id="rejoin-heading" tabindex="-1" autofocus>"Rejoin broken words?"</h2>
    <p class="hint">
      "The hyphens in the ticked words will go, in every draft, and Undo won’t bring them back. Untick any word that should keep its hyphen. If a word would change a draft’s poem, it says so."
    </p>
    <ul aria-label="Broken words, as they will read">
      for word in @entries {
        names = word.changes.map(draft => "“{draft.name}”").join(", ")
        <li>
          <label>
            <input
              type="checkbox"
              aria-describedby={if names.is_empty() { none } else { some("changes-{word.id}") }}
              checked={@ticked.has(word.id)}
              on.change={if checked { @ticked.add(word.id) } else { @ticked.swap_remove(word.id) }}
            />
            {word.text}
          </label>
          if not names.is_empty() { <small id="changes-{word.id}">"Changes {names}"</small> }
        </li>
      }
    </ul>
    <footer>
      <button on.click={dialogs.close()}>"Cancel"</button>
      <button class="primary" disabled={@count == 0} on.click={accept()}>"Rejoin"</button>
    </footer>
  </dialog.Dialog>
}
