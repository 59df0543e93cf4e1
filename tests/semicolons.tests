import ./helpers { readings, settled }

test "semicolons divide more strongly than commas" {
  expect settled("Paris, France; Rome, Italy") == "all(all(Paris | France) | all(Rome | Italy))"
  expect settled("a, b and c; d; or e, f") == "one(all(a | b | c) | d | all(e | f))"
}

test "a conjunction inside a clause says nothing about the semicolons" {
  expect settled("soup; tea or coffee") == "all(soup | one(tea | coffee))"
  expect settled("a and b; c, or d") == "all(all(a | b) | one(c | d))"
}

test "stray semicolons are skipped" { expect settled(";a;; b,; c;") == "all(a | b | c)" }

test "conjunctions that all have semicolons settle nothing" {
  expect readings("a; and b; or c") == ["one(all(a | b) | c)", "all(a | one(b | c))"]
}

test "the rivals of separate clauses are combined" {
  expect readings("a and b or c; d or e and f") == [
    "all(one(all(a | b) | c) | one(d | all(e | f)))",
    "all(one(all(a | b) | c) | all(one(d | e) | f))",
    "all(all(a | one(b | c)) | one(d | all(e | f)))",
    "all(all(a | one(b | c)) | all(one(d | e) | f))",
  ]
}
