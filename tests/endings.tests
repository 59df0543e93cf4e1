import prose_lists { Span, Vocabulary }
import ./helpers { nodes, readings, settled }

test "a list that trails off has a note, and no extra item" {
  ending =
    each(", etc.", " etc", ",ETC...", " and so on.", "...", ", …", ", and etc.", " etc. etc.")
  expect settled("red, blue{ending}") == "all(red | blue) etc"
  expect settled("red{ending}") == "red etc"
}

test "the note says where the ending is" {
  expect nodes("red, blue, etc.")[0].trails_off == Span { start: 11, end: 15 }
  expect nodes("red, blue")[0].trails_off is none
}

test "an ending's conjunction says what the commas mean" {
  expect settled("red, green, blue or similar") == "one(red | green | blue) etc"
  expect settled("red; blue; or the like") == "one(red | blue) etc"
  expect settled("either red, blue or similar") == "one(red | blue) etc"
  expect settled("red and blue or similar") == "all(red | blue) etc"
}

test "an ending in the middle of a list says nothing about the commas after it" {
  expect settled("GPS, Focus or similar, insurance") == "all(GPS | Focus | insurance) etc"
  expect readings("GPS, Focus or similar, and insurance")
    == ["all(GPS | Focus | insurance) etc", "all(one(GPS | Focus) | insurance) etc"]
}

test "an ending's conjunction is a rival to one before it" {
  expect readings("pie, fish and chips or similar")
    == ["all(pie | fish | chips) etc", "one(pie | all(fish | chips)) etc"]
}

test "the note is on the list that trails off" {
  expect settled("fruit (figs, dates, etc.), nuts")
    == "all(fruit details(all(figs | dates) etc) | nuts)"
  expect settled("a, b, etc.; c, d") == "all(all(a | b) etc | all(c | d))"
  expect settled("a, b; c, d; etc.") == "all(all(a | b) | all(c | d)) etc"
  expect settled("Focus (or similar) and GPS") == "all(Focus etc | GPS)"
  expect settled("a, b, etc., and c") == "all(a | b | c) etc"
  expect settled("etc.") == "all() etc"
}

test "an ending counts only where an item could end" {
  expect settled("phones or similar devices") == "one(phones | similar devices)"
  expect settled("/etc, etching, 1...5") == "all(/etc | etching | 1...5)"
  expect settled("Bed, Bath and More", Vocabulary.english(["bath and more"]))
    == "all(Bed | Bath and More)"
}

test "an ending counts at the end of an exclamation or a question" {
  expect settled("shoes, bags and more!") == "all(shoes | bags) etc"
  expect settled("red, blue, etc.?") == "all(red | blue) etc"
}

test "every ending counts, however its sentence ends" {
  words = Vocabulary.english()
  (mark, rest) = (each(".", "...", "!", "?", ".?", "!!!", "?!", " !"), each("", "; c", ", or c"))
  for word in prose_lists.english_words.filter(word => word.role is :trails_off(_)) {
    expect readings("a, b {word.text}{mark}{rest}", words)
      == readings("a, b {word.text}{rest}", words)
  }
}

test "a full stop at the end is no part of the last item" {
  expect settled("red or (blue and green).") == "one(red | all(blue | green))"
  expect settled("2.5 or 3.5.") == "one(2.5 | 3.5)"
  expect settled("Acme Inc. or the U.S.") == "one(Acme Inc. | the U.S.)"
  expect settled("Ajax or Acme, Inc.", Vocabulary.english(["Acme, Inc."]))
    == "one(Ajax | Acme, Inc.)"
}
