// Where a negation may end, and the rivals that come of it.

import prose_lists { Rivals, Vocabulary }
import ./helpers { nodes, readings, settled }

test "each comma is an end, and the longest reach comes first" {
  phrase = "no onions, pickles, extra cheese"
  expect readings(phrase) == [
    "none(onions | pickles | extra cheese)",
    "all(none(onions | pickles) | extra cheese)",
    "all(none(onions) | pickles | extra cheese)",
  ]
  expect prose_lists.parse(phrase, Vocabulary.english(), limit: 1)
    == :ambiguous(Rivals { readings: nodes(phrase)[..1], has_more: true })
}

test "so is an and" {
  expect readings("no nuts and tea") == ["none(nuts | tea)", "all(none(nuts) | tea)"]
}

test "only a negation after an item's words ends before its last or" {
  expect readings("coffee without sugar, tea or juice") == [
    "coffee details(none(sugar | tea | juice))",
    "one(coffee details(none(sugar)) | tea | juice)",
  ]
  expect settled("coffee without sugar or tea") == "coffee details(none(sugar | tea))"
  expect settled("without sugar, tea, or juice") == "none(sugar | tea | juice)"
  expect settled("no nuts, seeds or similar") == "none(nuts | seeds) etc"
  expect readings("no a, b or c, d") == ["none(a | b | c | d)", "all(none(a | b | c) | d)"]
}

test "none ends before its last nor" {
  expect settled("x without a, b{each(" nor c", ", nor c", " (nor c)", " nor, c")}")
    == "x details(none(a | b | c))"
  expect readings("neither a nor b, c") == ["none(a | b | c)", "all(none(a | b) | c)"]
}

test "nor does it end inside a pair, or between items that share words" {
  expect settled("not both a and b") == "none(a | b)"
  expect settled("x without either a, b{each("", ",")} or c") == "x details(none(a | b | c))"
  expect settled("x without either a, b or similar") == "x details(none(a | b) etc)"
  expect settled("no pre-, mid- (a, b) and post-sale")
    == "none(pre-sale | mid-sale details(all(a | b)) | post-sale)"
  expect settled("not state-owned and -run") == "none(state-owned | state-run)"
  expect settled("no (pre-) and post-sale") == "none(pre-sale | post-sale)"
  expect readings("no A-, B") == ["none(A- | B)", "all(none(A-) | B)"]
}

test "it never ends just before an etc." {
  expect readings("no a, etc., b") == ["none(a | b) etc", "all(none(a) etc | b)"]
  expect readings("no a, (), b") == ["none(a | b)", "all(none(a) | b)"]
}

test "what follows an end is the list's own" {
  expect readings("no a, b without c")
    == ["none(a | b without c)", "all(none(a) | b details(none(c)))"]
  expect readings("no a, b except c") == ["none(a | b) except(c)", "all(none(a) | b) except(c)"]
  expect readings("x-y without a and -z")[1] == "all(x-y details(none(a)) | -z)"
}

test "the ends combine with the rivals for and and or" {
  expect readings("x or no a and b")
    == ["one(x | none(a | b))", "one(x | all(none(a) | b))", "all(one(x | none(a)) | b)"]
}

test "the first rival covers whatever a later colon may reach" {
  expect readings("no nuts, tea without: milk; sugar") == [
    "none(nuts | tea without: milk | sugar)",
    "all(none(nuts | tea without: milk) | sugar)",
    "all(none(nuts) | tea details(none(milk | sugar)))",
  ]
}

test "a negation leaves a waiting either or both its last conjunction" {
  expect settled("either tea without milk or coffee") == "one(tea details(none(milk)) | coffee)"
  expect settled("either tea without milk or sugar or coffee")
    == "one(tea details(none(milk | sugar)) | coffee)"
  expect settled("both tea without milk and coffee") == "all(tea details(none(milk)) | coffee)"
  expect readings("either tea without milk, juice or coffee") == [
    "one(tea details(none(milk | juice)) | coffee)",
    "one(tea details(none(milk)) | juice | coffee)",
  ]
  expect settled("either a, b without c or similar") == "one(a | b details(none(c))) etc"
}

test "an item starts after an opening word, if that has a partner" {
  expect settled("either no nuts or no eggs") == "one(none(nuts) | none(eggs))"
  expect settled("either without milk or with lemon") == "one(none(milk) | with lemon)"
  expect settled("either no nuts") == "either no nuts"
  expect settled("tea, coffee, both without sugar")
    == "all(tea | coffee | both details(none(sugar)))"
}

test "an opening word that's no longer waiting stops nothing" {
  expect settled("either a or b without c or d") == "one(a | b details(none(c | d)))"
  expect settled("either a; b without c or d") == "all(either a | b details(none(c | d)))"
  expect readings("both a, b without c and d")[0] == "all(both a | b details(none(c | d)))"
}

test "the last conjunction may be past the negation's reach" {
  expect settled("either a without b or c, or no d") == "one(a details(none(b | c)) | none(d))"
  expect settled("either a without b or c, except x, or d")
    == "one(a details(none(b | c) except(x)) | d)"
}

test "but it isn't one that the opening word couldn't take" {
  expect settled("either a without b or c except x or y")
    == "one(a details(none(b)) | c) except(one(x | y))"
  expect settled("either a without b or either c or d") == "one(a details(none(b)) | c | d)"
  expect settled("either a without either b or c or d") == "one(a details(none(b | c)) | d)"
  expect settled("both a without b and c, no d and e")
    .starts_with("all(all(a details(none(b)) | c) | none(d | e))")
}

test "no rival negates an item that the first one includes" {
  for reading in nodes("either a without b, c or d, e without f or g") {
    expect reading.items().last()?.text == "g"
  }
}
