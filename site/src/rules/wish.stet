// A wish is a phrase that the poet hopes to find. Only its letters are looked for.
import unicode

import ./passage

// `is_attached` says that it was typed straight after another letter.
pub data Letter {
  key: Text,
  accented_key: Text,
  starts_word: Bool,
  ends_word: Bool,
  is_attached: Bool,
}

// How many letters have other accents in one spelling of a key than in another.
pub fn count_wrong_accents(typed: Str, printed: Str) -> Int {
  if typed == printed { return 0 }

  // A single byte is a single letter, which is the usual case and needs no cutting up.
  if typed.size == 1 or printed.size == 1 { return 1 }
  var count = 0, rest = printed
  for letter in unicode.graphemes(typed) {
    other = unicode.first_graphemes(rest, 1)
    if letter != other { count += 1 }
    rest = rest[other.size..]
  }

  count
}

pub type Wish { pub readonly letters: List<Letter>, pub readonly words: List<Text> }
  claim @letters.is_empty() or is_phrase(@letters)

// Whether the letters make one or more words, each starting just where the one before it ends.
pub spec fn is_phrase(letters: [Letter]) -> Bool {
  letters.size > 0 and letters[letters.size - 1].ends_word and is_phrase_so_far(letters)
}

spec fn is_phrase_so_far(letters: [Letter]) -> Bool {
  (letters.is_empty() or letters[0].starts_word)
    and (every letter in letters { letter.key.size > 0 })
    and every i in 1..letters.size { letters[i].starts_word == letters[i - 1].ends_word }
}

// The check that code runs for `is_phrase`.
pub fn makes_phrase(letters: [Letter]) -> Bool {
  claim result == is_phrase(letters)

  if letters.is_empty() or not letters[0].starts_word { return false }
  if letters.any(letter => letter.key.is_empty()) { return false }
  for i in 1..letters.size {
    if letters[i].starts_word != letters[i - 1].ends_word { return false }
  }

  letters[letters.size - 1].ends_word
}

pub fn Wish.new(phrase: Str) -> Wish {
  cells = passage.read(phrase)
  var letters = List<Letter>(), words = List<Text>()
  for i, cell in cells {
    invariant is_phrase_so_far(letters)
    invariant if letters.last() is some(last) {
      last.ends_word == (i == cells.size or passage.starts_word(cells, i))
    } else {
      i == cells.size or passage.starts_word(cells, i)
    }

    if not cell.is_letter() { continue }
    starts_word = passage.starts_word(cells, i)
    if starts_word { words.push(passage.word_around(cells, i).spelling(cells)) }

    letters.append(spelled_out(Letter {
      key: cell.key,
      accented_key: cell.accented_key(),
      starts_word,
      ends_word: passage.ends_word(cells, i),
      is_attached: i > 0 and cell.lead is :nothing and cells[i - 1].is_letter(),
    }))
  }

  Wish { letters, words }
}

// A typed "ß" or "æ" is two letters, so that it's found where the passage has "ss" or "ae".
fn spelled_out(letter: Letter) -> List<Letter> {
  var keys = List<Text>()
  for key in unicode.graphemes(letter.key) {
    invariant every done in keys { done.size > 0 }

    keys.push(key)
  }

  if keys.size < 2 { return [letter] }
  accented_keys = unicode.graphemes(letter.accented_key).list()
  List.filled_by(keys.size, i => Letter {
    key: keys[i],
    accented_key: accented_keys[i],
    starts_word: i == 0 and letter.starts_word,
    ends_word: i == keys.size - 1 and letter.ends_word,
    is_attached: i > 0 or letter.is_attached,
  })
}

pub spec fn keys_of(letters: [Letter]) -> [u8] { letters.flat_map(letter => letter.key) }

pub proof fn keys_add_up(letters: [Letter]) {
  require every letter in letters { letter.key.size > 0 }
  claim keys_of(letters).size >= letters.size
}

pub spec fn is_one_word(letters: [Letter]) -> Bool {
  letters.size > 0
    and every i in 1..letters.size { not letters[i - 1].ends_word and not letters[i].starts_word }
}

// Whether `fused` stands for these letters. Any letter stands for itself.
pub spec fn is_ligature(fused: Letter, letters: [Letter]) -> Bool {
  is_one_word(letters)
    and fused.key.bytes == keys_of(letters)
    and fused.starts_word == letters[0].starts_word
    and fused.is_attached == letters[0].is_attached
    and fused.ends_word == letters[letters.size - 1].ends_word
}

// Whether `found` is the first `count` of these letters, apart from ligatures.
pub spec fn spells(found: [Letter], letters: [Letter], count: Int) -> Bool {
  if found.is_empty() { return count == 0 }
  count <= letters.size and any start in 0..count {
    is_ligature(found[found.size - 1], letters[start..count])
      and spells(found[..found.size - 1], letters, start)
  }
}

// So a way with no ligature, which has a wish's own letters, always counts as spelling it.
pub proof fn letters_spell_themselves(letters: [Letter], count: Int) {
  require 0 <= count <= letters.size
  claim spells(letters[..count], letters, count)

  if count > 0 { letters_spell_themselves(letters, count - 1) }
}

// These letters as one cell would have them, as "ﬁ" has "f" and "i". They must be in one word.
pub fn ligature(letters: [Letter]) -> Letter? {
  claim if result is some(fused) { is_ligature(fused, letters) } else { not is_one_word(letters) }

  var fused = try letters.first()
  for i in 1..letters.size {
    next = letters[i]
    if fused.ends_word or next.starts_word { return none }
    fused.key.add(next.key)
    fused.accented_key.add(next.accented_key)
    fused.ends_word = next.ends_word
  }

  fused
}

pub fn Wish.first_words(self, count: Int) -> Wish {
  var letters = List<Letter>(), words_done = 0
  for letter in @letters {
    if words_done == count { break }
    letters.push(letter)
    if letter.ends_word { words_done += 1 }
  }

  Wish { letters, words: @words[..count] }
}

// The letters of one word that has these keys.
pub fn word_letters(keys: [Text]) -> List<Letter> {
  List.filled_by(keys.size, i => Letter {
    key: keys[i],
    accented_key: keys[i],
    starts_word: i == 0,
    ends_word: i == keys.size - 1,
    is_attached: i > 0,
  })
}

// A quicker way to the letters of one word that has nothing but a to z.
pub fn plain_letters(word: Str) -> List<Letter> {
  word_letters(List.filled_by(word.size, i => "{word[i..i + 1]}"))
}
