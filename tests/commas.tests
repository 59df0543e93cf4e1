import ./helpers { nodes, readings, settled }

fn is_stated(phrase: Str) -> Bool {
  nodes(phrase)[0].content is :group(group) and group.is_stated
}

test "commas stand for the conjunction that ends the list" {
  expect settled("red, black and white") == "all(red | black | white)"
  expect settled("red, green, black or white") == "one(red | green | black | white)"
  expect settled("red, green, black, or white") == "one(red | green | black | white)"
  expect settled("red,black,or white") == "one(red | black | white)"
  expect settled("red, or black, white") == "one(red | black | white)"
}

test "commas alone make an all-of group that isn't stated" {
  expect settled("red, black, white") == "all(red | black | white)"
  expect not is_stated("red, black, white")
  expect is_stated(each("red, black and white", "red, black, and white"))
}

test "a comma settles mixed conjunctions" {
  expect settled("black and white, or red") == "one(all(black | white) | red)"
  expect settled("tea or coffee, and cake") == "all(one(tea | coffee) | cake)"
  expect settled("fish and chips, pie, or soup") == "one(all(fish | chips) | pie | soup)"
  expect settled("tea or coffee, toast and jam") == "all(one(tea | coffee) | toast | jam)"
  expect settled("soup, tea or coffee, cake") == "all(soup | one(tea | coffee) | cake)"
}

test "segments that are alike stay apart" {
  expect settled("tea or coffee, milk or sugar") == "all(one(tea | coffee) | one(milk | sugar))"
  expect settled("pie, a and b, c and d, or soup") == "one(pie | all(a | b) | all(c | d) | soup)"
}

test "commas that could stand for either conjunction give rivals" {
  expect readings("a, b and c or d")
    == ["one(a | all(b | c) | d)", "one(all(a | b | c) | d)", "all(a | b | one(c | d))"]
  expect readings("a, b or c, and d") == ["all(a | one(b | c) | d)", "all(one(a | b | c) | d)"]
  expect readings("a and b, c or d") == ["one(all(a | b) | c | d)", "all(all(a | b) | one(c | d))"]
}

test "a repeated conjunction leaves the commas undecided, whatever is inside its group" {
  expect readings("a or b, c and d or e") == [
    "all(one(a | b) | one(all(c | d) | e))",
    "one(all(one(a | b) | c | d) | e)",
    "all(one(a | b) | c | one(d | e))",
  ]
}

test "a list can end at a conjunction though the same one follows" {
  expect readings("a, b and c or d, and e").has("all(one(all(a | b | c) | d) | e)")
  expect readings("a, and b, c or d, or e").has("one(all(a | one(b | one(c | d))) | e)")
}

test "conjunctions that all have commas settle nothing" {
  expect readings("a, and b, or c") == ["one(all(a | b) | c)", "all(a | one(b | c))"]
  expect readings("a, b, and c, or d") == ["one(all(a | b | c) | d)", "all(a | b | one(c | d))"]
  expect readings("a, or b, c, and d") == ["one(a | all(b | c | d))", "all(one(a | b) | c | d)"]
}

test "stray commas are skipped, and stray conjunctions are kept" {
  expect settled(", a,, b, ") == "all(a | b)"
  expect settled("WA, OR, and CA") == "all(WA | OR | CA)"
  expect settled(", OR and CA") == "all(OR | CA)"
  expect nodes(", ,")[0].is_empty()
}
