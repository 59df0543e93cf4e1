import ./helpers { nodes, settled }

test "a conjunction joins across an aside, which stays with the item after it" {
  passport = "passport or, if you have none, a birth certificate"
  expect nodes(passport)[0].items().map(item => item.text)
    == ["passport", "if you have none, a birth certificate"]
  expect settled(passport) == "one(passport | if you have none, a birth certificate)"
  expect settled("tea or, failing that, coffee") == "one(tea | failing that, coffee)"
  expect settled("tea (or, failing that, coffee)") == "one(tea | failing that, coffee)"
  expect settled("WA, OR or, failing that, CA") == "one(WA | OR | failing that, CA)"
}

test "it doesn't if it's in capitals, or doesn't come right after an item" {
  expect settled("Portland OR, Seattle WA, Boise ID") == "all(Portland OR | Seattle WA | Boise ID)"
  expect settled("wa, or, ca, nv") == "all(wa | or | ca | nv)"
  expect settled("wa; or, ca, nv") == "all(wa | all(or | ca | nv))"
  expect settled("wa and or, ca, nv") == "all(all(wa | or) | ca | nv)"
  expect settled("or, ca, nv") == "all(or | ca | nv)"
  expect settled("(or, ca, nv)") == "all(or | ca | nv)"
  expect settled("us except or, ca, nv") == "us except(all(or | ca | nv))"
}

test "an aside needs two commas, no joining word or semicolon, and an item after it" {
  rest = each(
    "b",
    ", b",
    "b,",
    "b; c",
    "b; c, d",
    "b and c, d",
    "in either case, c",
    "b (c or d), e",
    "b (c; d), e",
    "b except c, d",
    "b, and c",
    "b, etc.",
    "b, except c",
  )
  expect nodes("a or, {rest}")[0].items()[0].text == "a or"
}
