// Takes the poem and its page out of the browser.
import browser
import widgets/toasts

import ../export/picture { Options, Picture }
import ../export/svg
import ../rules/poem
import ../rules/wish { Wish }
import ./desk

const words_in_name = 5

pub var options = Options {}

pub live verse = poem.text(desk.sheet)

pub fn set_blacks_out_rest(is_on: Bool) { @options.blacks_out_rest = is_on }

pub fn set_has_thread(is_on: Bool) { @options.has_thread = is_on }

pub action copy_poem() {
  skip if running

  if await Clipboard.write(@verse) {
    toasts.show("The poem is copied.", kind: :success)
  } else {
    toasts.show("This browser wouldn’t copy it.", kind: :error)
  }
}

pub fn save_text() {
  Files.download(File([@verse], file_name("txt"), type: "text/plain"))
}

pub fn save_svg(finished: Picture) {
  Files.download(File([svg.text(finished)], file_name("svg"), type: "image/svg+xml"))
}

pub fn save_png(canvas: HTMLCanvasElement) {
  name = file_name("png")
  canvas.to_blob(made => match made {
    some(blob) => Files.download(File([blob], name, type: "image/png"))
    none => toasts.show("This browser couldn’t make the PNG. Try the SVG.", kind: :error)
  })
}

// A file is named after the poem's first words.
fn file_name(extension: Str) -> Text {
  words = Wish(@verse).words
  if words.is_empty() { return "erasure.{extension}" }
  "{words[..min(words.size, words_in_name)].join("-").lower_ascii().first_bytes(60)}.{extension}"
}
