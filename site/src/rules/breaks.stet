// Finds the words that a printer broke at a line's end, and takes their breaks out of a passage.
import unicode

import ./passage { Cell, Span }

const soft_hyphen = "\u{ad}"
pub const hyphens = ["-", "\u{2010}", soft_hyphen]

// `id` counts the letters that come before it, so it stays the same as other words are rejoined.
// `text` is how it will read, and each of `breaks` has the bytes of a hyphen and its white space.
pub data BrokenWord { key id: Int, text: Text, cells: Span, breaks: List<Span> }

// `before` and `after` are the cells of the letters on either side.
data Break { bytes: Span, before: Int, after: Int }

// They're in the passage's order.
pub fn broken_words(text: Str) -> List<BrokenWord> {
  cells = passage.read(text)
  var words = List<BrokenWord>(), last = Span { start: 0, end: 0 }, letters = 0, counted = 0
  for found in breaks_in(text, cells) {
    if not last.has(found.before) {
      first = passage.word_around(cells, found.before)
      letters += cells[counted..first.start].count(cell => cell.is_letter())
      counted = first.start
      words.push(BrokenWord { id: letters, text: first.spelling(cells), cells: first, breaks: [] })
    }

    last = passage.word_around(cells, found.after)
    edit word = words[words.size - 1]
    word.text.add(last.spelling(cells))
    word.cells.end = last.end
    word.breaks.push(found.bytes)
  }

  words
}

spec fn is_in_ticked_break(words: [BrokenWord], ticked: Set<Int>, at: Int) -> Bool {
  any word in words {
    ticked.has(word.id) and any span in word.breaks { span.has(at) }
  }
}

// The passage without the breaks of the words whose ids are ticked.
pub fn rejoined(text: Str, ticked: Set<Int>) -> Text {
  claim result.bytes
    == range_list(0, text.size)
      .filter(at => not is_in_ticked_break(broken_words(text), ticked, at))
      .map(at => text[at])

  words = broken_words(text)
  var is_cut = List.filled(text.size, false)
  for i, word in words {
    if not ticked.has(word.id) { continue }
    for j, span in word.breaks {
      invariant every at in 0..text.size {
        is_cut[at]
          == (is_in_ticked_break(words[..i], ticked, at)
            or any done in word.breaks[..j] { done.has(at) })
      }

      is_cut[span.start..span.end].fill(true)
    }
  }

  var left = List<u8>()
  for at in 0..text.size {
    invariant left
      == range_list(0, at)
        .filter(done => not is_in_ticked_break(words, ticked, done))
        .map(done => text[done])

    if not is_cut[at] { left.push(text[at]) }
  }

  left.utf8() else panic("a break is made of whole characters")
}

fn breaks_in(text: Str, cells: [Cell]) -> List<Break> {
  var found = List<Break>(), at = 0, cell = -1
  for grapheme in unicode.graphemes(text) {
    at += grapheme.size
    if not passage.gets_cell(grapheme) { continue }
    cell += 1
    rest = text[at..]
    next_line = past_break(rest) else continue
    if not cells[cell].is_letter() or not can_rejoin(grapheme, next_line) { continue }
    found.push(Break {
      bytes: Span { start: at, end: text.size - next_line.size },
      before: cell,
      after: if rest.starts_with(soft_hyphen) { cell + 1 } else { cell + 2 },
    })
  }

  found
}

// What follows a hyphen and one line break, if that's how the text begins.
fn past_break(text: Str) -> Str? {
  hyphen = try hyphens.first_where(other => text.starts_with(other))
  line_end = past_blanks(text[hyphen.size..])
  past_blanks(try (line_end.strip_prefix("\n") else line_end.strip_prefix("\r\n")))
}

fn past_blanks(text: Str) -> Str {
  unicode.split_prefix_where(
    text,
    char => char == '\t' or unicode.category(char) is :space_separator,
  ).1
}

// Whether this ends in a letter, and the next line begins with a small one. A few rare letters
// cling to their neighbor, and are left apart since the two would have to share a cell.
fn can_rejoin(grapheme: Str, next_line: Str) -> Bool {
  next = unicode.first_graphemes(next_line, 1)
  (bare, _) = unicode.split_suffix_where(grapheme, char => {
    unicode.mark_category(char) is not none or unicode.is_default_ignorable(char)
  })

  not unicode.split_suffix_where(bare, unicode.is_letter).1.is_empty()
    and not unicode
      .split_prefix_where(next, char => unicode.category(char) is :lowercase_letter).0
      .is_empty()
    and unicode.grapheme_count(grapheme + next) == 2
}
