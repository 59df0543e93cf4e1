import prose_lists { Vocabulary }
import ./helpers { readings, settled }

test "brackets settle a grouping" {
  expect settled("(red or blue) and white") == "all(one(red | blue) | white)"
  expect settled("red or[blue and \{white; black}]") == "one(red | all(blue | all(white | black)))"
  expect settled("a, (b or c)") == "all(a | one(b | c))"
  expect settled("((red)), (), blue") == "all(red | blue)"
}

test "a list in brackets after an item gives its details" {
  expect settled("fresh fruit (apples or pears), nuts")
    == "all(fresh fruit details(one(apples | pears)) | nuts)"
  expect settled("wine (dry) (red, white)") == "wine (dry) details(all(red | white))"
  expect settled("(a or b) (c, d)") == "one(a | b) details(all(c | d))"
  expect settled("a (b (c, d))") == "a details(b details(all(c | d)))"
}

test "details with no item before them are the list, and keep what was said before them" {
  expect settled("(except a) (b, c)") == "all(b | c) except(a)"
}

test "brackets that begin with a conjunction continue the list" {
  expect settled("tea (or coffee) and cake") == "all(one(tea | coffee) | cake)"
  expect settled("green tea (or milk and honey)") == "one(green tea | all(milk | honey))"
}

test "other brackets are part of the item" {
  phrase = each("item(s)", "red (dark)", "sens(or)", "juice (apple or pear) in cartons", "f()")
  expect settled("{phrase} or x") == "one({phrase} | x)"
  expect settled("a) red, b) blue") == "all(a) red | b) blue)"
}

test "brackets in a name or a quoted passage aren't brackets" {
  expect settled(`":(" or x`) == `one(":(" | x)`
  expect settled("A (B, C) or x", Vocabulary.english(["a (b, c)"])) == "one(A (B, C) | x)"
}

test "rivals inside brackets are rivals of the whole" {
  expect readings("x (a and b or c)")
    == ["x details(one(all(a | b) | c))", "x details(all(a | one(b | c)))"]
}

test "a bracket that's never closed is refused" {
  expect settled("fruit (apples, pears") fails :unclosed_bracket(6)
  expect settled("(a [b), c") fails :unclosed_bracket(3)
}

test "brackets nest up to the limit" {
  depth = prose_lists.max_nesting
  expect settled("a or (".repeat(depth) + "b" + ")".repeat(depth))
    == "one(a | ".repeat(depth) + "b" + ")".repeat(depth)
  expect settled("(".repeat(depth + 1) + ")".repeat(depth + 1)) fails :too_deep(100)
}
