// Exceptions inside a negation that has a colon.

import ./helpers { nodes, sequences, settled, texts }

test "the negation goes on when an exception in it ends" {
  phrase = each(
    "free from:\n- nuts\n- dairy except butter\n- eggs",
    "free from: nuts; dairy except butter; eggs",
  )
  expect settled(phrase) == "none(nuts | dairy except(butter) | eggs)"
  expect nodes(phrase)[0].items() == []
  expect texts(nodes(phrase)[0].ruled_out()) == ["nuts", "dairy", "eggs"]
}

test "it does so wherever a list would resume" {
  expect settled("free from: dairy, except butter, and eggs") == "none(dairy except(butter) | eggs)"
  expect settled("free from: nuts except pecans, dairy except butter")
    == "none(nuts except(pecans) | dairy) except(butter)"
}

test "an exception after the last item is still the group's" {
  expect settled("free from: nuts; dairy except butter") == "none(nuts | dairy) except(butter)"
}

test "another negation that ends the exception ends the group too" {
  expect settled("free from: dairy except butter, no nuts")
    == "all(none(dairy) except(butter) | none(nuts))"
}

// Each A is an item of the list, each E is an exception to one, and each P comes under rule 11.
const entries: List<Text> = [
  "A",
  "A except E",
  "A, A other than E or E",
  "A, but not E, and A",
  "A except E, A except E",
  "A except E other than E",
  "A (except E)",
  "except E",
  "A, anything but P",
  "all but P except P",
  "A except (E, anything but P)",
]

test "whatever exceptions the list has, all of its items are ruled out" {
  (start, end) = each(("free from:", ""), ("x, no:", ""), ("x without:", ""), ("x (not:", "); x"))
  gap = each("; ", "\n- ")
  for list in sequences(entries, up_to: 3) {
    phrase = "{start} {(["A"] + list + ["A"]).join(gap)}{end}"
    expected = phrase.chars.filter(char => char is 'A' | 'P').map(char => "{char}")
    for reading in nodes(phrase) {
      expect (phrase, texts(reading.ruled_out())) == (phrase, expected)
      expect (phrase, reading.items().all(item => item.text == "x")) == (phrase, true)
    }
  }
}
