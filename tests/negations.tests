import prose_lists { Span, Vocabulary }
import ./helpers { nodes, readings, settled, texts }

// Returns what the first reading includes, and what it rules out.
fn lists(phrase: Str) -> (List<Text>, List<Text>) {
  reading = nodes(phrase)[0]
  (texts(reading.items()), texts(reading.ruled_out()))
}

test "a word at the start of an item begins a none-of group" {
  word = each("no", "Not", "NEVER", "neither")
  expect settled("{word} nuts, dairy or eggs") == "none(nuts | dairy | eggs)"
  expect lists("{word} nuts, dairy or eggs") == ([], ["nuts", "dairy", "eggs"])
}

test "the group stands in the list as one item would" {
  expect settled("vegetarian, no nuts or dairy") == "all(vegetarian | none(nuts | dairy))"
  expect settled("vegan or no dairy") == "one(vegan | none(dairy))"
  expect readings("a and b or no c") == ["one(all(a | b) | none(c))", "all(a | one(b | none(c)))"]
}

test "it ends at a semicolon, a closing bracket or the next negation" {
  expect settled("no onions; extra cheese") == "all(none(onions) | extra cheese)"
  expect settled("(no onions), extra cheese") == "all(none(onions) | extra cheese)"
  expect settled("no nuts, no eggs") == "all(none(nuts) | none(eggs))"
}

test "it's flat, and its items have no rival groupings" {
  list = each("a and b or c", "(a and b or c)", "a or (b; c)", "either (a and b or c)")
  expect settled("no {list}") == "none(a | b | c)"
  expect settled("no a or () (b and c or d)") == "none(a | b | c | d)"
  expect settled("no nuts (or seeds)") == "none(nuts | seeds)"
}

test "its items keep their spans, details and shared words" {
  expect settled("no pre- and post-sale calls") == "none(pre-sale calls | post-sale calls)"
  expect nodes("no pre- and post-sale calls")[0].ruled_out()[0].span == Span { start: 3, end: 7 }
  expect readings("no x (a and b or c)")
    == ["none(x details(one(all(a | b) | c)))", "none(x details(all(a | one(b | c))))"]
  expect lists("no fruit (figs, dates)") == ([], ["fruit", "figs", "dates"])
}

test "an etc. after its last item is the group's" {
  phrase = "fruit except figs; no nuts or seeds, etc."
  expect settled(phrase) == "all(fruit except(figs) | none(nuts | seeds) etc)"
  expect lists(phrase) == (["fruit"], ["figs", "nuts", "seeds"])
  expect settled("tea, no nuts{each(", etc.", " etc", " or similar", " (etc.)")}")
    == "all(tea | none(nuts) etc)"
}

test "a negating word has to begin its item, stand apart and have an item next" {
  expect settled("yes, no or maybe") == "one(yes | no | maybe)"
  expect settled("No. 5 or no-show socks") == "one(No. 5 | no-show socks)"
  expect settled("burger no onions") == "burger no onions"
  expect settled("no, thanks") == "all(no | thanks)"
  expect settled("no (or maybe)") == "one(no | maybe)"
  expect settled("no (except Sundays)") == "no except(Sundays)"
  expect settled("no ()") == "no ()"
  expect settled("yes, no etc.") == "all(yes | no) etc"
  expect settled("well... no") == "well... no"
}

test "it's text in an exception or a none-of group" {
  expect settled("x except a, no b") == "x except(all(a | no b))"
  expect settled("x except: a; no b") == "x except(all(a | no b))"
  expect settled("x except (no a)") == "x except(no a)"
  expect settled("no x (no a, b)") == "none(x details(all(no a | b)))"
  expect settled("x, except a, and no b") == "all(x except(a) | none(b))"
}

test "but not and not including are still exceptions" {
  expect settled("fruit {each("but not", "not including")} figs") == "fruit except(figs)"
  expect settled("fruit but not only apples") == "fruit except(only apples)"
}

test "set phrases are text" {
  item = each("no more than 5", "No less than 5", "no later than May", "not only a", "not sure?")
  expect settled("{item}, b") == "all({item} | b)"
  expect settled("red, blue or no preference") == "one(red | blue | no preference)"
  expect settled("not applicable") == "not applicable"
  expect settled("tea with or without milk") == "tea with or without milk"
}

test "a negating word in a quoted passage or a known name is text" {
  expect settled(`"no nuts" or tea`) == `one("no nuts" | tea)`
  expect settled("No Doubt or Blur", Vocabulary.english(["No Doubt"])) == "one(No Doubt | Blur)"
}

test "a list that nests too deeply at a none-of group is refused" {
  nested = "either a or both b and ".repeat(50)
  expect settled("{nested}either c or no d") fails :too_deep(1165)
}
