// Why no whole word is lost on its way to the list.
part of offers

// Each word that's standing and starts before `end` has a way, under its key.
spec fn has_standing_words(ways: Map<Text, Way>, end: Int, span: Span, sheet: Sheet) -> Bool {
  every word: Span {
    if is_standing(word, span, sheet) and word.start < end {
      any _, way in ways { is_copy(way, word, span, sheet) }
    }
  }
}

proof fn standing_word_is_fair(way: Way, word: Span, span: Span, sheet: Sheet) {
  require is_standing(word, span, sheet), is_way_of(way, word, sheet)
  claim is_fair(way, sheet) and way.cells.all(cell => span.has(cell)) and is_uncut(way, sheet)
}
