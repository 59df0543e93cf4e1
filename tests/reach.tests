// Where a negation may end, and the rivals that come of it.

import prose_lists { Rivals, Vocabulary }
import ./helpers { nodes, readings, settled }

test "each comma is an end, and the longest reach comes first" {
  phrase = "no onions, pickles, extra cheese"
  expect readings(phrase) == [
    "none(onions | pickles | extra cheese)",
    "all(none(onions | pickles) | extra cheese)",
    "all(none(onions) | pickles | extra cheese)",
  ]
  expect prose_lists.parse(phrase, Vocabulary.english(), limit: 1)
    == :ambiguous(Rivals { readings: nodes(phrase)[..1], has_more: true })
}

test "so is an and" {
  expect readings("no nuts and tea") == ["none(nuts | tea)", "all(none(nuts) | tea)"]
}

test "only a negation after an item's words ends before its last or" {
  expect readings("coffee without sugar, tea or juice") == [
    "coffee details(none(sugar | tea | juice))",
    "one(coffee details(none(sugar)) | tea | juice)",
  ]
  expect settled("coffee without sugar or tea") == "coffee details(none(sugar | tea))"
  expect settled("without sugar, tea, or juice") == "none(sugar | tea | juice)"
  expect settled("no nuts, seeds or similar") == "none(nuts | seeds) etc"
  expect readings("no a, b or c, d") == ["none(a | b | c | d)", "all(none(a | b | c) | d)"]
}

test "none ends before its last nor" {
  expect settled("x without a, b{each(" nor c", ", nor c", " (nor c)", " nor, c")}")
    == "x details(none(a | b | c))"
  expect readings("neither a nor b, c") == ["none(a | b | c)", "all(none(a | b) | c)"]
}

test "nor does it end inside a pair, or between items that share words" {
  expect settled("not both a and b") == "none(a | b)"
  expect settled("x without either a, b{each("", ",")} or c") == "x details(none(a | b | c))"
  expect settled("x without either a, b or similar") == "x details(none(a | b) etc)"
  expect settled("no pre-, mid- (a, b) and post-sale")
    == "none(pre-sale | mid-sale details(all(a | b)) | post-sale)"
  expect settled("not state-owned and -run") == "none(state-owned | state-run)"
  expect settled("no (pre-) and post-sale") == "none(pre-sale | post-sale)"
  expect readings("no A-, B") == ["none(A- | B)", "all(none(A-) | B)"]
}

test "it never ends just before an etc." {
  expect readings("no a, etc., b") == ["none(a | b) etc", "all(none(a) etc | b)"]
  expect readings("no a, (), b") == ["none(a | b)", "all(none(a) | b)"]
}

test "what follows an end is the list's own" {
  expect readings("no a, b without c")
    == ["none(a | b without c)", "all(none(a) | b details(none(c)))"]
  expect readings("no a, b except c") == ["none(a | b) except(c)", "all(none(a) | b) except(c)"]
  expect readings("x-y without a and -z")[1] == "all(x-y details(none(a)) | -z)"
}

test "the ends combine with the rivals for and and or" {
  expect readings("x or no a and b")
    == ["one(x | none(a | b))", "one(x | all(none(a) | b))", "all(one(x | none(a)) | b)"]
}

test "the first rival covers whatever a later colon may reach" {
  expect readings("no nuts, tea without: milk; sugar") == [
    "none(nuts | tea without: milk | sugar)",
    "all(none(nuts | tea without: milk) | sugar)",
    "all(none(nuts) | tea details(none(milk | sugar)))",
  ]
}
