import ./helpers { Sketch, sketched }

test "the lines spell the poem" (sketches: List<Sketch>) {
  sheet = sketched(sketches)
  expect lines(sheet).map(line => line.text).join("\n") == poem.text(sheet)
  expect lines(sheet).all(line => not line.text.has('\n'))
}
