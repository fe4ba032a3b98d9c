// A passage is prose that has been cut into cells, one for each character that a reader sees.
// White space gets no cell. Everything else in the program names a cell by its index here, which
// doesn't depend on how the page is laid out.
import text_search
import unicode

// This is about three printed pages, and is small enough to search at every keystroke.
pub const max_cells = 6000

// No passage that fits is anywhere near this long, so a pasted novel is refused without being read.
const most_bytes = 40 * max_cells

const apostrophes = ["'", "’", "ʼ"]
const clause_endings = [".", "!", "?", ";", ":", "…", "。", "！", "？"]
const straight_quotes = ["\"", "'", "\u{ff02}", "＇"]

// The white space that comes before a cell.
pub type Lead = nothing | space | paragraph

// What a sign does to the poem's gaps. Stops and pauses are those that are written with no space
// after them, and a closer is a closing bracket or quotation mark.
pub type Role = plain | stop | pause | closer

// `key` is what a search compares, with no case or accents. It's empty for punctuation.
// Cells have the same `word` if they're letters of one word, and each piece of punctuation has a
// number to itself. `clause` goes up after each full stop or the like.
pub data Cell { glyph: Text, key: Text, lead: Lead, word: Int, clause: Int, role: Role }

pub fn Cell.is_letter(self) -> Bool { not @key.is_empty() }

// What it adds to a word's spelling. Unlike `key` this has its accents, since "où" isn't "ou".
pub fn Cell.small_letter(self) -> Text {
  if @key == "'" { @key } else { unicode.lower(unicode.nfkc(@glyph)) }
}

// Its `key` with the accents put back, in one form however they were written. So "Ǽ" gives "aé".
pub fn Cell.accented_key(self) -> Text {
  if @glyph.size == 1 { return @key }
  letter = unicode.nfd(unicode.fold_simple(@small_letter()))
  if unicode.grapheme_count(@key) < 2 { return letter }
  var spelled = copy @key
  for char in letter.chars {
    if unicode.mark_category(char) is not none { spelled.push_char(char) }
  }

  spelled
}

// Whether it needs more room than a Latin letter, as an ideograph or an emoji does.
pub fn Cell.is_wide(self) -> Bool { @glyph.size > 2 and unicode.display_width(@glyph) > 1 }

// Chinese and Japanese have no spaces, so each of their letters stands as a word. Korean letters
// are as wide, and so is any letter with a vowel sign beside it, but those make words as usual.
fn Cell.stands_alone(self) -> Bool {
  if not @is_wide() { return false }
  for char in @glyph.chars {
    if unicode.char_width(char) > 1 and unicode.script(char) is not :hangul { return true }
  }

  false
}

// The cells from `start` up to `end`, which isn't included.
pub data Span { start: Int, end: Int }

pub fn Span.has(self, cell: Int) -> Bool { @start <= cell < @end }

pub fn Span.cells(self) -> List<Int> {
  claim every cell: Int { result.has(cell) == @has(cell) }

  cells = List.filled_by(@end - @start, i => @start + i)

  // Without this, two claims would be proved only on the assumption that their code returns.
  prove every cell in @start..@end { cells[cell - @start] == cell }
  cells
}

pub fn Span.spelling(self, cells: [Cell]) -> Text {
  cells[@start..@end].map(cell => cell.glyph).join("")
}

// Words are numbered in order, and two touching letters have the same number unless one stands
// alone.
pub spec fn has_numbered_words(cells: [Cell]) -> Bool {
  is_in_order = every later in 0..cells.size {
    every earlier in 0..later { cells[earlier].word <= cells[later].word }
  }

  is_in_order and every i in 1..cells.size {
    (cells[i - 1].word == cells[i].word) == continues_word(cells[i - 1], cells[i])
  }
}

pub fn read(text: Str) -> List<Cell> {
  claim has_numbered_words(result)

  glyphs = split_glyphs(text)
  roles = roles_of(glyphs)
  var cells = List<Cell>(), word = 0, clause = 0, is_clause_over = false
  for i, (glyph, lead) in glyphs {
    invariant cells.is_empty() or cells[cells.size - 1].word == word

    var cell = Cell { glyph, key: key_at(glyphs, i), lead, word, clause, role: roles[i] }
    if cells.last() is some(previous) and not continues_word(previous, cell) { word += 1 }
    if lead is :paragraph or (is_clause_over and (lead is :space or cell.is_wide())) {
      clause += 1
      is_clause_over = false
    }

    // A stop that runs straight into a letter, as in 3.14, doesn't end anything.
    is_clause_over = clause_endings.has(glyph) or (is_clause_over and not cell.is_letter())
    cells.push(Cell { ..cell, word, clause })
  }

  cells
}

pub type Refusal = empty | too_long

// The cells of a passage that can be laid out as a page. Any other is refused.
pub fn checked_cells(text: Str) -> List<Cell> {
  if text.size > most_bytes { fail Refusal.too_long }
  cells = read(text)
  if cells.size > max_cells { fail Refusal.too_long }
  if not cells.any(cell => cell.is_letter()) { fail Refusal.empty }
  cells
}

// The word that a cell is part of.
pub fn word_around(cells: [Cell], cell: Int) -> Span {
  require 0 <= cell < cells.size
  claim 0 <= result.start <= cell < result.end <= cells.size
  claim if has_numbered_words(cells) {
    every other in 0..cells.size { result.has(other) == (cells[other].word == cells[cell].word) }
  }

  var start = cell, end = cell + 1
  while not starts_word(cells, start) { start -= 1 }
  while not ends_word(cells, end - 1) { end += 1 }
  Span { start, end }
}

pub fn starts_word(cells: [Cell], cell: Int) -> Bool {
  cell == 0 or cells[cell - 1].word != cells[cell].word
}

pub fn ends_word(cells: [Cell], cell: Int) -> Bool {
  cell == cells.size - 1 or cells[cell + 1].word != cells[cell].word
}

pub fn can_share_word(first: Cell, second: Cell) -> Bool {
  first.is_letter()
    and second.is_letter()
    and not first.stands_alone()
    and not second.stands_alone()
}

// The characters that `read` leaves out, though they aren't white space or meant to be invisible.
// Each of `places` is the text between two spaces that has any, with "□" in place of each.
pub data Losses { count: Int = 0, places: List<Text> = [] }

pub fn losses(text: Str) -> Losses {
  var count = 0, places = List<Text>(), place = "", has_loss = false
  for grapheme in unicode.graphemes(text) {
    is_left_out = not gets_cell(grapheme)
    for char in grapheme.chars {
      if char.is_space() {
        if has_loss { places.push(place) }
        place = ""
        has_loss = false
      } else if is_left_out and not unicode.is_default_ignorable(char) {
        count += 1
        place.add("□")
        has_loss = true
      } else {
        place.push_char(char)
      }
    }
  }

  if has_loss { places.push(place) }
  Losses { count, places }
}

// A single line break counts as a space, since pasted prose often has one at each line's end.
fn split_glyphs(text: Str) -> List<(Text, Lead)> {
  var glyphs = List<(Text, Lead)>(), lead = Lead.nothing, line_breaks = 0
  for grapheme in unicode.graphemes(text) {
    if grapheme.has('\n') { line_breaks += 1 }

    // A space shares its grapheme with a mark or a joiner after it, and with a prefix before it.
    glyph = unicode.trim(grapheme)
    if glyph.is_empty() or not grapheme.starts_with(glyph) {
      lead = if line_breaks > 1 { :paragraph } else { :space }
    }

    if not gets_cell(grapheme) { continue }
    glyphs.push((glyph, if glyphs.is_empty() { :nothing } else { lead }))
    lead = if grapheme.ends_with(glyph) { :nothing } else { :space }
    line_breaks = 0
  }

  glyphs
}

pub fn gets_cell(grapheme: Str) -> Bool {
  not unicode.trim(grapheme).is_empty() and is_visible(grapheme)
}

fn is_visible(glyph: Str) -> Bool {
  for char in glyph.chars {
    if unicode.is_printable(char) and not unicode.is_default_ignorable(char) { return true }
  }

  false
}

fn is_alphanumeric(glyph: Str) -> Bool {
  for char in glyph.chars {
    if unicode.is_letter(char) or unicode.is_digit(char) { return true }
  }

  false
}

// An apostrophe counts as a letter inside a word, as in "don't", and is a quotation mark elsewhere.
fn key_at(glyphs: [(Text, Lead)], i: Int) -> Text {
  (glyph, lead) = glyphs[i]
  if not apostrophes.has(glyph) {
    return if is_alphanumeric(glyph) { letter_key(glyph) } else { "" }
  }

  (after, next_lead) = glyphs.get(i + 1) else return ""
  is_inside = i > 0 and lead is :nothing and next_lead is :nothing
  if is_inside and is_alphanumeric(glyphs[i - 1].0) and is_alphanumeric(after) { "'" } else { "" }
}

// Every form of a letter has the same key. `fold` sees to neither that nor the rarer ligatures.
fn letter_key(glyph: Str) -> Text {
  var letters = ""
  for char in glyph.chars {
    is_ligature = char is 'և' | 'ﬀ'..='ﬗ'
    if is_ligature { letters.add(unicode.nfkc("{char}")) } else { letters.push_char(char) }
  }

  unicode.nfc(text_search.fold(unicode.nfd(letters)))
}

fn roles_of(glyphs: [(Text, Lead)]) -> List<Role> {
  claim result.size == glyphs.size

  var roles = List<Role>(), open_quotes = Set<Text>()
  for i, (glyph, lead) in glyphs {
    if lead is :paragraph { open_quotes.clear() }
    if not straight_quotes.has(glyph) or not key_at(glyphs, i).is_empty() {
      roles.push(role_of(glyph))
    } else if open_quotes.has(glyph) or glyphs.get(i + 1)?.1 != some(Lead.nothing) {
      // A straight quotation mark closes one like it, and can't open what it doesn't touch.
      open_quotes.swap_remove(glyph)
      roles.push(:closer)
    } else {
      open_quotes.add(glyph)
      roles.push(:plain)
    }
  }

  roles
}

fn role_of(glyph: Str) -> Role {
  if glyph is "。" | "！" | "？" { return :stop }
  if glyph is "—" | "，" | "、" { return :pause }
  for char in glyph.chars {
    if unicode.category(char) is :close_punctuation | :final_punctuation { return :closer }
  }

  :plain
}

fn continues_word(previous: Cell, cell: Cell) -> Bool {
  cell.lead is :nothing and can_share_word(previous, cell)
}
