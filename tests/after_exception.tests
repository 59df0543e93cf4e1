// A negation that comes after an exception, as in "no pets except guide dogs, no smoking".

import ./helpers { readings, ruled_out, settled }

test "a negation after a comma or an and ends an exception" {
  phrase = each(
    "no pets except guide dogs, no smoking",
    "no pets, except guide dogs, no smoking",
    "no pets except guide dogs and no smoking",
  )
  expect settled(phrase) == "all(none(pets) except(guide dogs) | none(smoking))"
  expect ruled_out(phrase) == ["pets", "smoking"]
}

test "the negations on both sides can have exceptions" {
  phrase = "no pets except guide dogs, no visitors other than family"
  expect settled(phrase) == "all(none(pets) except(guide dogs) | none(visitors) except(family))"
  expect ruled_out(phrase) == ["pets", "visitors"]
  expect settled("tea without milk except oat, no sugar")
    == "all(tea details(none(milk) except(oat)) | none(sugar))"
}

test "it has its usual reach and rivals" {
  expect ruled_out("anything except pork, no nuts") == ["pork", "nuts"]
  expect settled("anything except pork, no nuts or dairy")
    == "all(anything except(pork) | none(nuts | dairy))"
  expect readings("anything except pork, no nuts, extra cheese") == [
    "all(anything except(pork) | none(nuts | extra cheese))",
    "all(anything except(pork) | none(nuts) | extra cheese)",
  ]
}

test "elsewhere in an exception, a negating word is text" {
  expect settled("any status except: widowed, never married")
    == "any status except(all(widowed | never married))"
  expect settled("any status except widowed or never married")
    == "any status except(one(widowed | never married))"
  expect settled("any status except never married") == "any status except(never married)"
  expect settled("any answer except yes, no or maybe") == "any answer except(one(yes | no | maybe))"
}

test "so it is after an or, after an item's words, and in an exception's brackets" {
  expect settled("x except a, or no b") == "x except(one(a | no b))"
  expect settled("x except a, b without c") == "x except(all(a | b without c))"
  expect settled(each("x (except a, no b)", "x except (a, no b)")) == "x except(all(a | no b))"
  expect settled("x except y (a except b, no c)") == "x except(y details(a except(all(b | no c))))"
  expect settled("no y (a except b, no c)") == "none(y details(a except(all(b | no c))))"
}

test "an or further back makes no difference" {
  expect settled("x except a or b, no c") == "all(x except(one(a | b)) | none(c))"
}

test "it ends any exception inside that one too, unless that has a colon" {
  expect settled("x except a other than b, no c") == "all(x except(a | b) | none(c))"
  expect settled("x except a, other than no b, no c") == "all(x except(a | no b) | none(c))"
  expect settled("x except a other than: b, no c") == "x except(a | all(b | no c))"
}

test "it never does so inside a pair" {
  expect settled("x except both a and no b") == "x except(all(a | no b))"
  expect settled("x except either a, no b or c") == "x except(one(a | no b | c))"
  expect settled("x except either a, no b or similar") == "x except(one(a | no b) etc)"
  expect settled("x except either a, no b or c, no d")
    == "all(x except(one(a | no b | c)) | none(d))"
  expect settled("x except either a, no b") == "all(x except(either a) | none(b))"
}

test "a pair that begins outside the exception, or at the negation, doesn't hinder it" {
  expect settled("both tea except green and no milk") == "all(tea except(green) | none(milk))"
  expect settled("x except a, either no b or no c") == "all(x except(a) | one(none(b) | none(c)))"
  expect settled("x except a, either no b other than c or d")
    == "x except(all(a | either no b) | one(c | d))"
}

test "the negation may be in brackets, or after an aside" {
  expect settled("x except a, (no b)") == "all(x except(a) | none(b))"
  expect settled("x except a and, of course, no b")
    == "all(x except(a) | of course details(none(b)))"
}

test "nothing is shared across it" {
  expect settled("x except pre- and no post-sale") == "all(x except(pre-) | none(post-sale))"
}

test "the list resumes at the first place that it can" {
  expect settled("x, except a, and b, no c") == "all(x except(a) | b | none(c))"
  expect settled("x, except a and no: b; and c") == "all(x except(a) | none(b | c))"
}

test "it resumes even in a clause that begins with the exception" {
  expect readings("except a, no b, c")[1] == "all(none(b) | c) except(a)"
  expect settled("except a, no b except c, d except e")
    == "all(none(b) except(c) | d except(e)) except(a)"
  expect settled("either x; except a, no b or c, no d")
    == "all(either x | all(none(b | c) | none(d)) except(a))"
  expect ruled_out("either x; except a, no b or c") == ["a", "b", "c"]
}

test "brackets that hold one stop an earlier without" {
  expect settled("tea without milk, cake (fruit except figs, no nuts)")
    == "all(tea details(none(milk)) | cake details(all(fruit except(figs) | none(nuts))))"
}
