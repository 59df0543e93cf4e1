// Exceptions inside a negation that has a colon.

import ./helpers { lists, nodes, sequences, settled, texts }

test "the negation goes on when an exception in it ends" {
  phrase = each(
    "free from:\n- nuts\n- dairy except butter\n- eggs",
    "free from: nuts; dairy except butter; eggs",
  )
  expect settled(phrase) == "none(nuts | dairy except(butter) | eggs)"
  expect nodes(phrase)[0].items() == []
  expect texts(nodes(phrase)[0].ruled_out()) == ["nuts", "dairy", "eggs"]
}

test "it goes on as far as its closing bracket" {
  phrase = "cake [free from:\n- nuts\n- dairy except butter\n- eggs]\ntea"
  expect settled(phrase) == "all(cake details(none(nuts | dairy except(butter) | eggs)) | tea)"
  expect lists(phrase) == (["cake", "tea"], ["nuts", "dairy", "eggs"])
}

test "it does so wherever a list would resume" {
  expect settled("free from: dairy, except butter, and eggs") == "none(dairy except(butter) | eggs)"
  expect settled("free from: nuts except pecans, dairy except butter")
    == "none(nuts except(pecans) | dairy) except(butter)"
}

test "an exception after the last item is still the group's" {
  expect settled("free from: nuts; dairy except butter") == "none(nuts | dairy) except(butter)"
}

test "another negation that ends the exception ends the group too" {
  expect settled("free from: dairy except butter, no nuts")
    == "all(none(dairy) except(butter) | none(nuts))"
}

test "a negation after a semicolon doesn't, so it's text, as anywhere else in the group" {
  expect settled("free from: a except b; no c; d") == "none(a except(b) | no c | d)"
}

test "the exception stays with the item before it, wherever in its clause that is" {
  expect settled(
    each("no: a, b except c; d", "no: a, b; except c; d", "no: (a, b), except c, or d")
  ) == "none(a | b except(c) | d)"
  expect settled("x without: a except b other than c; d") == "x details(none(a except(b | c) | d))"
}

test "anything but is ruled out all the same" {
  expect settled("free from: nuts{each(",", ";")} anything but pork; eggs")
    == "all(none(nuts | eggs)) except(pork)"
  expect settled("x without: a, anything but b; c") == "x details(none(a | c)) except(b)"
  expect settled("no: a (b, anything but c) except d; e")
    == "none(a details(b except(c)) except(d) | e)"
}

test "an exception with a colon still takes the rest" {
  expect settled("free from: a except: b; c") == "none(a) except(all(b | c))"
}

// Each A is an item of the list, each E is an exception to one, and each P follows "anything but".
const entries: List<Text> = [
  "A",
  "A except E",
  "A, A other than E or E",
  "A, but not E, and A",
  "A except E, A except E",
  "A except E other than E",
  "A (except E)",
  "except E",
  "A, anything but P",
  "all but P except P",
  "A except (E, anything but P)",
]

test "whatever exceptions the list has, all of its items are ruled out" {
  (start, end) = each(("free from:", ""), ("x, no:", ""), ("x without:", ""), ("x (not:", "); x"))
  gap = each("; ", "\n- ")
  for list in sequences(entries, up_to: 3) {
    phrase = "{start} {(["A"] + list + ["A"]).join(gap)}{end}"
    expected = phrase.chars.filter(char => char is 'A' | 'P').map(char => "{char}")
    for reading in nodes(phrase) {
      expect (phrase, texts(reading.ruled_out())) == (phrase, expected)
      expect (phrase, reading.items().all(item => item.text == "x")) == (phrase, true)
    }
  }
}
