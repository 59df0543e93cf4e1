// An `OR` that has nothing to join, beside a line break.

import ./helpers { readings, settled }

test "it can be the first item under a word that ends its line" {
  expect settled(each("not:\nOR\nWA", "not:\n- OR\n- WA", "free from:\nOR, WA")) == "none(OR | WA)"
  expect settled("any state except\nOR\nWA") == "any state except(all(OR | WA))"
}

test "it can be the last item of an exception or a negation" {
  expect settled("any state except OR\nCanada") == "all(any state except(OR) | Canada)"
  expect settled("not OR\nCanada") == "all(none(OR) | Canada)"
  expect settled("any state except WA and OR\nCanada")
    == "all(any state except(all(WA | OR)) | Canada)"
}

test "a colon leaves it nothing to join, and nor does a comma after except" {
  expect settled("not:\nOR (Oregon)\nWA") == "none(OR (Oregon) | WA)"
  expect settled("any state except,\nOR, WA") == "any state except(all(OR | WA))"
  expect settled("any state except, OR\nCanada") == "all(any state except(OR) | Canada)"
}

test "under a word that ends its line, it needn't be in capitals" {
  expect settled("not:\nor\nwa") == "none(or | wa)"
  expect settled("any state except\nor, wa") == "any state except(all(or | wa))"
}

test "elsewhere it's read as before" {
  expect settled("Portland, OR\nSeattle, WA") == "all(all(Portland | OR) | all(Seattle | WA))"
  expect settled("WA\nOR\nCA") == "all(WA | OR | CA)"
  expect settled("not:\nWA\nOR\nCA") == "none(WA | OR | CA)"
  expect settled("no nuts OR\ndairy") == "none(nuts | dairy)"
}

const ruling: List<Text> = [
  "x except", "x except:", "all but", "not", "not:", "x without", "x, no:",
]

// In each of these, the # is alone on its line, or has nothing to join on one side.
const places: List<Text> = [
  " #\nCA",
  " WA and #\nCA",
  " WA OR #\nCA",
  " WA nor #\nCA",
  " WA, other than #\nCA",
  "\n#",
  "\n#\nCA",
  "\n#, CA",
  "\n#; CA",
  "\n# and CA",
  "\nWA\n#\nCA",
  "\nWA or #\nCA",
  " WA\n#\nCA",
  " WA,\n#\nCA",
  " WA or\n#\nCA",
  " WA OR\n#\nCA",
  " WA nor\n#\nCA",
  " WA and\n#, CA",
]

test "a conjunction with nothing to join is read as any other state would be" {
  (word, gap) = (each("OR", "AND"), each("\n", "\r\n- ", " \n.\n"))
  for start in ruling {
    for place in places {
      phrase = start + place.replace("\n", gap)
      expected = readings(phrase.replace("#", "ID")).map(reading => reading.replace("ID", word))
      expect (phrase, readings(phrase.replace("#", word))) == (phrase, expected)
    }
  }
}
