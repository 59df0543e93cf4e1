fn sizes_found(text: Str) -> List<Int> {
  Vocabulary.english().words.matches(pieces.split(text)).map(found => found.size)
}

test "a joining word is found in any case and spacing, but only as whole words" {
  expect sizes_found("AND  Also blue") == [1, 2]
  expect sizes_found("as well as blue") == [3]
  expect sizes_found("as well") == []
  expect sizes_found("orange") == []
}

test "a table that can't be followed is refused" {
  expect Vocabulary.new(with_role(:joins(:all_of), [" "])) fails :blank_word
  expect Vocabulary.new(with_role(:joins(:all_of), [", plus"])) fails :has_punctuation(", plus")
  expect Vocabulary.new(
    english_words + with_role(:joins(:all_of), ["OR"])
  ) fails :conflicting_roles("OR")
}

test "a word may be listed twice with the same role" {
  _ = Vocabulary.new(english_words + english_words)
}
