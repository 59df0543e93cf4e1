import prose_lists { Item, Span, Vocabulary }
import ./helpers { nodes, readings, settled }

test "a hanging hyphen takes the next item's ending" {
  expect settled("pre- and post-sale") == "all(pre-sale | post-sale)"
  expect settled("1-, 2-, or 3-bedroom flats")
    == "one(1-bedroom flats | 2-bedroom flats | 3-bedroom flats)"
  expect settled("two- and three-year-olds") == "all(two-year-olds | three-year-olds)"
  expect settled("five- or twenty-five-year") == "one(five-year | twenty-five-year)"
  expect settled("Chicago- or New York-based") == "one(Chicago-based | New York-based)"
  expect settled("pre\u{2011} or post\u{2011}2020") == "one(pre\u{2011}2020 | post\u{2011}2020)"
  expect settled("x except pre- or post-sale") == "x except(one(pre-sale | post-sale))"
}

test "an item says where it was written and where its ending came from" {
  expect nodes("pre- and post-sale")[0].items() == [
    Item { text: "pre-sale", span: Span { start: 0, end: 4 }, shared: Span { start: 13, end: 18 } },
    Item { text: "post-sale", span: Span { start: 9, end: 18 } },
  ]
}

test "a table of prefixes finds the ending of a word with no hyphen" {
  expect settled("Pre-, intra- and postoperative care")
    == "all(Preoperative care | intraoperative care | postoperative care)"
  expect settled("in- or outdoor-friendly") == "one(indoor-friendly | outdoor-friendly)"
  expect settled("under- and upper-class") == "all(under-class | upper-class)"

  german = Vocabulary.new(prose_lists.english_words, prefixes: [["über", "unter"]])
  expect settled("Unter- & Übergewicht", german) == "all(Untergewicht | Übergewicht)"
}

test "an ending doesn't begin inside the word that it replaces" {
  expect settled("in- and inter-state") == "all(in-state | inter-state)"
  expect settled("in- or out-of-network") == "one(in-network | out-of-network)"
}

test "no prefix turns into a copy of the item that it borrows from" {
  words = Vocabulary.english()
  rest = each("ter", "ter-state", "mium-priced goods")
  for prefix in prose_lists.english_prefixes.flat_map(family => family) {
    items = nodes("{prefix}- or {prefix}{rest}", words)[0].items()
    expect items[0].text != items[1].text
  }
}

test "a hyphen at the start takes the previous item's beginning" {
  expect settled("state-owned, -run or -funded") == "one(state-owned | state-run | state-funded)"
  expect settled("HIV-1 and -2") == "all(HIV-1 | HIV-2)"
}

test "an item borrows from one other at most, so its spans account for its text" {
  expect settled("a-x, -b- or c-y") == "one(a-x | -b-y | c-y)"
}

test "a hyphen with nothing to share stays as it was" {
  expect settled("A+, A- or B") == "one(A+ | A- | B)"
  expect settled("A- or better in first-year courses") == "one(A- | better in first-year courses)"
  expect settled("A- or B (re-sit)") == "one(A- | B (re-sit))"
  expect settled("65- or 18-25, -5") == "all(one(65- | 18-25) | -5)"
  expect settled("x-axis or -5") == "one(x-axis | -5)"
  expect settled("a - or b-c") == "one(a - | b-c)"
  expect settled("pre-; post-sale") == "all(pre- | post-sale)"
}

test "no ending is cut out of a known name or a quoted passage" {
  vocabulary = Vocabulary.english(["Coca-Cola", "Salt Lake City", "Postmates"])
  expect settled("Pepsi- or Coca-Cola-owned", vocabulary) == "one(Pepsi-owned | Coca-Cola-owned)"
  expect settled("Reno- or Salt Lake City-based", vocabulary)
    == "one(Reno-based | Salt Lake City-based)"
  expect settled("pre- or Postmates", vocabulary) == "one(pre- | Postmates)"
  expect settled(`pre- or "post-sale"`) == `one(pre- | "post-sale")`
}

test "items that share words stay together" {
  expect settled("pre- or post-sale and parts") == "all(one(pre-sale | post-sale) | parts)"
  expect settled("yard and 1-, 2- or 3-bed") == "all(yard | one(1-bed | 2-bed | 3-bed))"
  expect settled("studio, 1- or 2-bed") == "one(studio | 1-bed | 2-bed)"
}

test "the phrase in the specification" {
  expect readings("red, black and white, or pre- and post-sale") == [
    "one(red | all(black | white) | all(pre-sale | post-sale))",
    "one(all(red | black | white) | all(pre-sale | post-sale))",
  ]
}
