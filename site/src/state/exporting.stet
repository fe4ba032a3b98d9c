// Takes the poem and its page out of the browser.
import widgets/toasts

import ../rules/poem
import ./desk

pub action copy_poem() {
  skip if running

  if await Clipboard.write(poem.text(desk.sheet)) {
    toasts.show("The poem is copied.", kind: :success)
  } else {
    toasts.show("This browser wouldn’t copy it.", kind: :error)
  }
}
