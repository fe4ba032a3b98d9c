import ./passage
import ./sheet { Mark, Sheet }

// Makes a sheet from a text in which [kept] cells are in brackets and <erased> ones in angles.
pub fn marked(text: Str) -> Sheet {
  var sheet =
    Sheet(passage.read(text.replace("[", "").replace("]", "").replace("<", "").replace(">", "")))
  var cell = 0, mark = Mark.undecided
  for sign in passage.read(text) {
    match sign.glyph {
      "[" => mark = :kept
      "<" => mark = :erased
      "]" | ">" => mark = :undecided
      else => {
        sheet.paint([cell], mark)
        cell += 1
      }
    }
  }

  sheet
}

// The alphabet is tiny, so that a generated phrase is often there to be found.
pub table Sign | text: Str {
  a            | "a"
  b            | "B"
  e            | "e"
  ligature     | "æ"
  spaced_a     | " a"
  spaced_b     | " b"
  stop         | "."
}

// One cell of a generated sheet. If it has a `gap`, the poet has chosen that to go before it.
pub data Sketch { sign: Sign, mark: Mark, is_left_alone: Bool, gap: sheet.Gap? }

pub fn sketched(sketches: [Sketch]) -> Sheet {
  var drawn = Sheet(passage.read(sketches.map(sketch => sketch.sign.text).join("")))
  var last_kept: Int? = none
  for cell, sketch in sketches {
    if sketch.is_left_alone { continue }
    drawn.paint([cell], sketch.mark)
    if sketch.mark is not :kept { continue }
    if last_kept is some(from) and sketch.gap is some(gap) { drawn.set_gap(from, cell, gap) }
    last_kept = cell
  }

  drawn
}
