import prose_lists { Span, Vocabulary }
import ./helpers { nodes, settled, texts }

test "a bullet isn't part of its item" {
  phrase = each("- apples\n- pears", "• apples\n  * pears", "\r\n\t-\tapples\r\u{a0}•   pears")
  expect settled(phrase) == "all(apples | pears)"
  expect settled("{each("", " ", "\n")}- apples") == "apples"
}

test "spans count the bullets" {
  expect nodes("- apples\n- pears")[0].items().map(item => item.span)
    == [Span { start: 2, end: 8 }, Span { start: 11, end: 16 }]
  expect nodes("• figs")[0].items()[0].span == Span { start: 4, end: 8 }
}

test "an item starts after its bullet" {
  phrase = "- vegetarian\n- no nuts\n- no dairy"
  expect settled(phrase) == "all(vegetarian | none(nuts) | none(dairy))"
  expect texts(nodes(phrase)[0].ruled_out()) == ["nuts", "dairy"]
  expect settled("- either tea or coffee\n- or milk\n- etc.") == "one(one(tea | coffee) | milk) etc"
}

test "a line with just a bullet is blank" {
  expect settled("- \n- apples\n- \n- pears\n- ") == "all(apples | pears)"
  expect nodes("- ")[0].is_empty()
}

test "a bullet comes first on its line, and has a space or a tab after it" {
  expect settled("-10\n-5") == "all(-10 | -5)"
  expect settled("red - large\nblue - small") == "all(red - large | blue - small)"
  expect settled("- - a\n* -5; - b") == "all(- a | -5 | - b)"
  expect settled("-\n*\u{a0}a\n-- b\n•") == "all(- | *\u{a0}a | -- b | •)"
}

test "numbering and other marks stay in the text" {
  expect settled("1. apples\n2. pears") == "all(1. apples | 2. pears)"
  mark = each("+", "–", "\u{2010}", "·", "a)")
  expect settled("{mark} x\n{mark} y") == "all({mark} x | {mark} y)"
}

test "a known name or a quoted passage keeps what looks like a bullet" {
  expect settled("- \"a\n- b\"\n- c") == "all(\"a\n- b\" | c)"
  expect settled("* NSYNC\n* Blur", Vocabulary.english(["*NSYNC"])) == "all(* NSYNC | Blur)"
  expect settled("- Coca\n- Cola", Vocabulary.english(["Coca-Cola"])) == "Coca\n- Cola"
}

test "a bullet isn't taken for the hyphen of a compound" {
  expect settled("- twenty\n- five") == "all(twenty | five)"
  expect settled("- sold out\n- of course") == "all(sold out | of course)"
  expect settled("- five- or twenty-five-year\n- in- or out-of-state")
    == "all(one(five-year | twenty-five-year) | one(in-state | out-of-state))"
}
