fn listed(text: Str) -> List<Text> { broken_words(text).map(word => word.text) }

fn all_rejoined(text: Str) -> Text {
  rejoined(text, Set.of(broken_words(text).map(word => word.id)))
}

test "a break needs a letter, one hyphen, one line break and a small letter" {
  text = "Anglo-\nSaxon, pages 12-\n14, pre- and post-war, wait--\nno, wait—\nno, wait -\nno, end-\n\nless"
  expect listed(text).is_empty() and all_rejoined(text) == text
  for other in [
    "",
    "-\na",
    "a-",
    "a-\n",
    "5-\nth",
    "a-\n5",
    "a-\n \nb",
    "l’-\neau",
    "a-\u{301}\nb",
  ] {
    expect listed(other).is_empty()
  }
}

test "any of the three hyphens will do, with spaces and tabs round either kind of line break" {
  hyphen = each("-", "\u{2010}", "\u{ad}")
  white = each("\n", "\r\n", " \t\n\t ", "\u{a0}\r\n\u{2009}")
  expect listed("a wa{hyphen}{white}ter b") == ["water"]
  expect all_rejoined("a\r\n wa{hyphen}{white}ter\t\u{f001}b\n") == "a\r\n water\t\u{f001}b\n"
}

test "a word is listed once however many breaks it has, and without its punctuation" {
  text = "“extra- \n ordi-\nnary,” a-\nb-\nc mother-in-\nlaw’s de\u{301}-\nﬁe"
  expect listed(text) == ["extraordinary", "abc", "inlaw’s", "de\u{301}ﬁe"]
  expect all_rejoined(text) == "“extraordinary,” abc mother-inlaw’s de\u{301}ﬁe"
}

test "of two words that are spelled alike, only the ticked one is rejoined" {
  text = "wa-\nter and wa-\nter"
  expect rejoined(text, Set.of([broken_words(text)[1].id])) == "wa-\nter and water"
  expect rejoined(text, Set()) == text
}

test "whatever character is beside a break, rejoining leaves every other cell as it was" {
  set_time_limit(120s)
  for code in 0..0x20000 {
    char = Char.of(code) else continue
    if not unicode.is_printable(char) { continue }
    for text in ["{char}\u{ad}\na", "ℹ\u{200d}\u{ad}\n{char}"] {
      if listed(text).is_empty() { continue }
      expect passage.read(all_rejoined(text)).map(cell => cell.glyph)
        == passage.read(text).map(cell => cell.glyph)
    }
  }
}

// A passage is made of parts, each of which is a sign and what follows it.
table Sign | text: Str  | is_letter: Bool | is_small: Bool {
  small    | "a"        | true            | true
  accented | "e\u{301}" | true            | true
  ligature | "ﬁ"        | true            | true
  capital  | "É"        | true            | false
  digit    | "7"        | false           | false
  comma    | ","        | false           | false
}

table Tail    | text: Str       | is_break: Bool {
  nothing     | ""              | false
  plain       | "-\n"           | true
  padded      | "\u{2010} \n\t" | true
  soft        | "\u{ad}\r\n"    | true
  space       | " "             | false
  line        | "\n"            | false
  same_line   | "- "            | false
  paragraph   | "-\n\n"         | false
  two_hyphens | "--\n"          | false
  spaced      | " -\n"          | false
}

data Part { sign: Sign, tail: Tail, is_ticked: Bool }

test "the list and the rejoined passage are a slow model's" (parts: List<Part>) {
  is_break = List.filled_by(parts.size, i => {
    parts[i].tail.is_break and parts[i].sign.is_letter and parts.get(i + 1)?.sign.is_small == true
  })

  // Each run is the parts of one word, or a comma. Its first part says whether it's ticked.
  var runs = List<List<Int>>()
  for i, part in parts {
    touches = i > 0 and parts[i - 1].tail is :nothing and parts[i - 1].sign is not :comma
    if (touches and part.sign is not :comma) or (i > 0 and is_break[i - 1]) {
      runs[runs.size - 1].push(i)
    } else {
      runs.push([i])
    }
  }

  text = parts.map(part => part.sign.text + part.tail.text).join("")
  broken = runs.filter(run => run.any(i => is_break[i]))
  words = broken_words(text)
  expect words.map(word => word.text)
    == broken.map(run => run.map(i => parts[i].sign.text).join(""))

  var ticked = Set<Int>(), wanted = ""
  for i, run in broken {
    if parts[run[0]].is_ticked { ticked.add(words[i].id) }
  }

  for run in runs {
    for i in run {
      wanted.add(parts[i].sign.text)
      if not (is_break[i] and parts[run[0]].is_ticked) { wanted.add(parts[i].tail.text) }
    }
  }

  expect rejoined(text, ticked) == wanted

  // The words that are left keep their ids.
  expect broken_words(wanted).map(word => (word.id, word.text))
    == words.filter(word => not ticked.has(word.id)).map(word => (word.id, word.text))
}
