import system { FakeStdout }

test "a phrase is printed as an outline" {
  var stdout = FakeStdout.new()
  with Console = edit stdout {
    print_phrase("tea or jam (red plum, etc.)", Vocabulary.english())
  }

  expect stdout.out.utf8_lossy().lines() == [
    "tea or jam (red plum, etc.)",
    "  one of:",
    "    tea  [0..3]",
    "    jam  [7..10]",
    "      in detail:",
    "        red plum  [12..20]",
    "          (and it goes on)",
  ]
}

test "a none-of group is shown" {
  var stdout = FakeStdout.new()
  with Console = edit stdout { print_phrase("tea, no nuts or dairy", Vocabulary.english()) }

  expect stdout.out.utf8_lossy().lines() == [
    "tea, no nuts or dairy",
    "  all of:",
    "    tea  [0..3]",
    "    none of:",
    "      nuts  [8..12]",
    "      dairy  [16..21]",
  ]
}
