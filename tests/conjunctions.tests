import prose_lists { JoiningWord, Span, Vocabulary }
import ./helpers { nodes, readings, settled }

test "a conjunction says what kind of group it makes" {
  expect settled("black and white") == "all(black | white)"
  expect settled("tea OR black coffee or juice") == "one(tea | black coffee | juice)"
  expect settled("salt & pepper as well as oil") == "all(salt | pepper | oil)"
  expect settled("phone and/or email") == "one(phone | email)"
}

test "a phrase with one item is that item, and a blank one is an empty group" {
  expect settled("  dark red ") == "dark red"
  expect nodes(each("", " \n"))[0].is_empty()
}

test "a span counts bytes, and leaves out the whitespace around an item" {
  expect nodes(" thé\u{a0}and  café ")[0].items().map(item => item.span)
    == [Span { start: 1, end: 5 }, Span { start: 12, end: 17 }]
}

test "a conjunction has to stand apart" {
  phrase = each("rock-and-roll", "R&D", "sandy orange", "and's or. x")
  expect settled(phrase) == phrase
}

test "a conjunction with nothing to join is text" {
  expect settled("WA and OR") == "all(WA | OR)"
  expect settled("OR and WA") == "all(OR | WA)"
  expect settled("WA or OR or CA") == "one(WA | OR | CA)"
  expect settled("or blue") == "or blue"
}

test "so is one that follows another, and comes before a note" {
  expect settled("WA and OR except Portland") == "all(WA | OR) except(Portland)"
  expect settled("WA or OR etc.") == "one(WA | OR) etc"
}

test "between a conjunction and anything that can follow an item, OR reads as CA does" {
  link = each(" and", " or", ", and", ", or", "; and")
  rest = each("", ".", ", x", "; x", " and x", ", or x", " etc.", " and so on", "...", " except x")
  expect readings("WA{link} OR{rest}")
    == readings("WA{link} CA{rest}").map(reading => reading.replace("CA", "OR"))
}

test "the table decides which words join" {
  french = Vocabulary.new([
    JoiningWord { text: "et", role: :joins(:all_of) },
    JoiningWord { text: "ou bien", role: :joins(:one_of) },
  ])

  expect settled("thé ou bien café", french) == "one(thé | café)"
  expect settled("fish and chips et bière", french) == "all(fish and chips | bière)"
}

test "mixed conjunctions give rivals, the usual one first" {
  expect readings("a and b or c and d") == [
    "one(all(a | b) | all(c | d))",
    "all(one(all(a | b) | c) | d)",
    "all(a | one(b | all(c | d)))",
    "all(a | one(b | c) | d)",
  ]
}

test "the limit cuts the rivals short, and the caller is told" {
  phrase = "a and b or c and d"
  limit = each(1..=5)
  :ambiguous(rivals) = prose_lists.parse(phrase, Vocabulary.english(), limit) else panic("settled")
  expect rivals.readings == nodes(phrase).first_items(limit)
  expect rivals.has_more == (limit < 4)
}
