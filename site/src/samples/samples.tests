test "each sample's example can be found in whole words" {
  for sample in Sample.all {
    expect example_wish(sample.source(), Sheet(passage.read(sample.text))) == sample.wish
  }
}
