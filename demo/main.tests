import system { FakeStdout }

test "a phrase is printed as an outline" {
  var stdout = FakeStdout.new()
  with Console = edit stdout {
    print_phrase("tea or jam (red plum, etc.)", Vocabulary.english())
  }

  expect stdout.out.utf8_lossy().lines() == [
    "tea or jam (red plum, etc.)",
    "  one of:",
    "    tea  [0..3]",
    "    jam  [7..10]",
    "      in detail:",
    "        red plum  [12..20]",
    "          (and it goes on)",
  ]
}
