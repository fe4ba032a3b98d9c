// A wish is a phrase that the poet hopes to find. Only its letters are looked for.
import unicode

import ./passage

// `is_attached` says that it was typed straight after another letter.
pub data Letter { key: Text, starts_word: Bool, ends_word: Bool, is_attached: Bool }

pub data Wish { letters: List<Letter>, words: List<Text> }

// Whether the letters make one or more words, each starting just where the one before it ends.
pub spec fn is_phrase(letters: [Letter]) -> Bool {
  letters.size > 0
    and letters[0].starts_word
    and letters[letters.size - 1].ends_word
    and every i in 1..letters.size { letters[i].starts_word == letters[i - 1].ends_word }
}

pub fn has_whole_words(letters: [Letter]) -> Bool {
  claim result == is_phrase(letters)

  if letters.is_empty() or not letters[0].starts_word { return false }
  for i in 1..letters.size {
    if letters[i].starts_word != letters[i - 1].ends_word { return false }
  }

  letters[letters.size - 1].ends_word
}

pub fn Wish.new(phrase: Str) -> Wish {
  cells = passage.read(phrase)
  var letters = List<Letter>(), words = List<Text>()
  for i, cell in cells {
    if not cell.is_letter() { continue }
    starts_word = passage.starts_word(cells, i)
    if starts_word {
      words.push(passage.spelling(cells[i..passage.word_around(cells, i).end]))
    }

    letters.append(spelled_out(Letter {
      key: cell.key,
      starts_word,
      ends_word: passage.ends_word(cells, i),
      is_attached: i > 0 and cell.lead is :nothing and cells[i - 1].is_letter(),
    }))
  }

  Wish { letters, words }
}

// A typed "ß" or "æ" is two letters, so that it's found where the passage has "ss" or "ae".
fn spelled_out(letter: Letter) -> List<Letter> {
  keys = unicode.graphemes(letter.key).list()
  if keys.size < 2 { return [letter] }
  List.filled_by(keys.size, i => Letter {
    key: keys[i],
    starts_word: i == 0 and letter.starts_word,
    ends_word: i == keys.size - 1 and letter.ends_word,
    is_attached: i > 0 or letter.is_attached,
  })
}

// These letters as one cell would have them, as "ﬁ" has "f" and "i". They must be in one word.
pub fn ligature(letters: [Letter]) -> Letter? {
  var tied = try letters.first()
  for next in letters[1..] {
    if tied.ends_word or next.starts_word { return none }
    tied.key.add(next.key)
    tied.ends_word = next.ends_word
  }

  tied
}

pub fn Wish.first_words(self, count: Int) -> Wish {
  var letters = List<Letter>(), words_done = 0
  for letter in @letters {
    if words_done == count { break }
    letters.push(letter)
    if letter.ends_word { words_done += 1 }
  }

  Wish { letters, words: @words[..count] }
}

// The letters of one word that has these keys.
pub fn word_letters(keys: [Text]) -> List<Letter> {
  List.filled_by(keys.size, i => Letter {
    key: keys[i],
    starts_word: i == 0,
    ends_word: i == keys.size - 1,
    is_attached: i > 0,
  })
}

// A quicker way to the letters of one word that has nothing but a to z.
pub fn plain_letters(word: Str) -> List<Letter> {
  word_letters(List.filled_by(word.size, i => "{word[i..i + 1]}"))
}
