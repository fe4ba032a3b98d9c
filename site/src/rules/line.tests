import ./helpers { Sketch, marked, sketched }

test "the lines spell the poem" (sketches: List<Sketch>) {
  sheet = sketched(sketches)
  expect lines(sheet).map(line => line.text).join("\n") == poem.text(sheet)
  expect lines(sheet).all(line => not line.text.has('\n'))
}

// The verdict on the first line of `source`.
fn verdict_on(source: Str, sheet: Str) -> Verdict {
  Room(marked(sheet)).verdict(lines(marked(source))[0], marked(source))
}

test verdict_on {
  "[a] b [c]", "[a] <b> c"       => :free
  "[a] b [c]", "[a b c]"         => :already_kept
  "[a] b [c]", "a [b] <c>"       => :refused(:erased, 2)
  "[a,] b", "a<,> b"             => :refused(:erased, 1)
  "[a], [b]", "a[,] b"           => :refused(:jumps, 1)
  "[there]", "[the]re"           => :refused(:grows, 2)
  "[a the]re", "a [there]"       => :refused(:splits, 3)
  "the[re]", "[the]re"           => :refused(:rest_of_word, 3)
  "[well-known]", "[well-]known" => :free
  "[月の光]", "[月]の[光]"       => :free
}

test "a line takes nothing from inside a join, not even punctuation" {
  var sheet = marked("[lo]ng, a ne[ve]r")
  sheet.set_gap(1, 8, :joined)
  source = marked(each("long[,] a never", "long, [a] never"))
  expect Room(sheet).verdict(lines(source)[0], source) is :refused(:inside_join, _)
}

test "a line doesn't run two kept words together" {
  var source = marked("[lo]ng ne[ve]r [me]")
  source.set_gap(1, 6, :joined)
  expect Room(marked("[lo]ng ne[ve]r me")).verdict(lines(source)[0], source) == :refused(:grows, 1)
}
