// The things that have a keyboard shortcut.
import widgets/shortcuts

import ./brushing
import ./desk
import ./dialogs
import ./panels

pub table Command | label: Str                 | keys: Str {
  keep            | "Keep"                     | "k"
  erase           | "Erase"                    | "e"
  undecide        | "Undecide"                 | "u"
  by_letter       | "Brush a letter at a time" | "1"
  by_word         | "Brush a word at a time"   | "2"
  by_line         | "Brush a line at a time"   | "3"
  find            | "Wish for a phrase"        | "/"
  undo            | "Undo"                     | "mod+z"
  redo            | "Redo"                     | "mod+shift+z"
  help            | "How it works"             | "?"
}

pub live all = Command.all.map(id => shortcuts.Command { id, label: id.label, keys: id.keys })

var listener = shortcuts.Listener()

pub fn hear(event: KeyEvent) {
  if event.key == "Escape" { brushing.cancel() }
  if @listener.press(event, @all) is some(command) { run(command) }
}

// Keeping a phrase empties its field and leaves the focus there. Undo should then take back the
// phrase, where the browser would undo the typing.
pub fn hear_in_empty_field(event: KeyEvent, text: Str) {
  keys = shortcuts.keys_of(event) else return
  command = [Command.undo, Command.redo].first_where(other => other.keys == keys) else return
  if not text.is_empty() { return }
  event.prevent_default()
  run(command)
}

// A list of drafts would take "e" as the start of a name, and pick that draft in place of Erase.
pub fn hear_in_list(event: KeyEvent) {
  keys = shortcuts.keys_of(event) else return
  command = Command.all.first_where(other => other.keys == keys) else return
  event.prevent_default()
  event.stop_propagation()
  run(command)
}

fn run(command: Command) {
  match command {
    :keep => brushing.choose_mark(:kept)
    :erase => brushing.choose_mark(:erased)
    :undecide => brushing.choose_mark(:undecided)
    :by_letter => brushing.choose_reach(:letter)
    :by_word => brushing.choose_reach(:word)
    :by_line => brushing.choose_reach(:line)
    :find => {
      panels.show(:wish)
      Window.focus("wish")
    }
    :undo => desk.take_back()
    :redo => desk.do_again()
    :help => dialogs.show(:help)
  }
}
