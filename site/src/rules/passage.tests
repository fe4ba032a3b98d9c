fn words_of(text: Str) -> List<Text> {
  cells = read(text)
  var words = List<Text>()
  for i in 0..cells.size {
    if starts_word(cells, i) { words.push(word_around(cells, i).spelling(cells)) }
  }

  words
}

fn glyphs_read(text: Str) -> Text { read(text).map(cell => cell.glyph).join("") }

test "words are split at spaces and punctuation, but not at an apostrophe inside one" {
  expect words_of("'Don’t go—stay,' she") == ["'", "Don’t", "go", "—", "stay", ",", "'", "she"]
  expect words_of("月の光") == ["月", "の", "光"]
}

test "keys ignore case, accents and the shape of an apostrophe" {
  expect read("É’e\u{301}!").map(cell => cell.key) == ["e", "'", "e", ""]
}

test "a letter with its accent, or a joined emoji, is one cell" {
  expect read("e\u{301} 👩‍🚀").map(cell => cell.glyph) == ["e\u{301}", "👩‍🚀"]
}

test "a blank line starts a paragraph, and any other white space is one space" {
  leads = read("\n\n ab \t c\r\nd\r\n \r\ne\u{a0}f\n").map(cell => cell.lead)
  expect leads == [:nothing, :nothing, :space, :space, :paragraph, :space]
}

test "invisible characters get no cell, and don't split a word" {
  expect words_of("\u{feff}hy\u{ad}phen\u{0} \u{200b}") == ["hyphen"]
  expect read(" \n ").is_empty()
}

test "a space still parts two words when a joiner or a prefix clings to it" {
  expect words_of("sea\u{a0}\u{200d}salt") == ["sea", "salt"]
  expect words_of("ക\u{d4e} മ") == ["ക\u{d4e}", "മ"]
}

test "a clause ends after a stop and its quotation mark, but not inside a number" {
  expect read("a.” 3.1 b; c").map(cell => cell.clause) == [0, 0, 0, 1, 1, 1, 1, 1, 2]
}

test "the cells spell the text, in order, without its white space" (picks: List<u8>) {
  pieces = ["a", "É", "'", ".", " ", "\n", "—", "月", "7"]
  text = picks.map(pick => pieces[pick % 9]).join("")
  expect glyphs_read(text) == text.replace(" ", "").replace("\n", "")
}

// The claims about whole words all take it from `read` where a word ends, so this checks that
// against Unicode's own list of scripts.
test "in any script but East Asia's unspaced ones, touching letters make one word" {
  unspaced = ["Hani", "Hira", "Kana", "Bopo", "Yiii", "Tang", "Nshu", "Kits", "Zyyy"]
  for code in 0..0x20000 {
    letter = Char.of(code) else continue
    if not unicode.is_letter(letter) or unicode.is_default_ignorable(letter) { continue }
    is_full_width = 0xff01 <= code <= 0xff60
    if is_full_width or unspaced.has(unicode.script(letter).label) { continue }

    // The first letter has a vowel sign, which takes room of its own.
    word = "{letter}\u{93e}{letter}{letter}"
    expect words_of("{word} {word}") == [word, word]
  }
}

test "no character beside a space makes one word of the two round it" {
  for code in 0..0x20000 {
    char = Char.of(code) else continue
    for text in ["a{char} b", "a {char}b", "a\u{a0}{char}b"] {
      cells = read(text)
      expect cells[0].word != cells[cells.size - 1].word
    }
  }
}

test "any white space ends a place, and a place that comes twice is given twice" {
  expect losses("“\u{f001}re,”\t\u{f001}re\r\nok\u{a0}\u{f001}re \u{0}")
    == Losses { count: 4, places: ["“□re,”", "□re", "□re", "□"] }
  expect losses("□ is a square") == Losses {}
}

test "a private-use character that shares its accent's cell isn't lost" {
  expect glyphs_read("a\u{e000}\u{301}") == "a\u{e000}\u{301}"
  expect losses("a\u{e000}\u{301}") == Losses {}
}

test "a character is counted as lost just when it's meant to show and isn't on the page" {
  set_time_limit(120s)
  for code in 0..0x110000 {
    char = Char.of(code) else continue
    text = "a{char}"
    is_on_page = glyphs_read(text) == text
    is_meant_to_show = not char.is_space() and not unicode.is_default_ignorable(char)
    expect losses(text)
      == if is_meant_to_show and not is_on_page {
        Losses { count: 1, places: ["a□"] }
      } else {
        Losses {}
      }
  }
}

test "a passage needs a letter, and has a limit that leaves out white space" {
  expect checked_cells("… !") fails Refusal.empty
  expect checked_cells("a ".repeat(6000)).size == 6000
  expect checked_cells("a ".repeat(6001)) fails Refusal.too_long
}
