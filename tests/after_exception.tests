// A negation that comes after an exception, as in "no pets except guide dogs, no smoking".

import ./helpers { nodes, readings, settled, texts }

fn ruled_out(phrase: Str) -> List<Text> { texts(nodes(phrase)[0].ruled_out()) }

test "a negation after a comma or an and ends an exception" {
  phrase = each(
    "no pets except guide dogs, no smoking",
    "no pets, except guide dogs, no smoking",
    "no pets except guide dogs and no smoking",
  )
  expect settled(phrase) == "all(none(pets) except(guide dogs) | none(smoking))"
  expect ruled_out(phrase) == ["pets", "smoking"]
}

test "the negations on both sides can have exceptions" {
  phrase = "no pets except guide dogs, no visitors other than family"
  expect settled(phrase) == "all(none(pets) except(guide dogs) | none(visitors) except(family))"
  expect ruled_out(phrase) == ["pets", "visitors"]
  expect settled("tea without milk except oat, no sugar")
    == "all(tea details(none(milk) except(oat)) | none(sugar))"
}

test "it has its usual reach and rivals" {
  expect ruled_out("anything except pork, no nuts") == ["pork", "nuts"]
  expect settled("anything except pork, no nuts or dairy")
    == "all(anything except(pork) | none(nuts | dairy))"
  expect readings("anything except pork, no nuts, extra cheese") == [
    "all(anything except(pork) | none(nuts | extra cheese))",
    "all(anything except(pork) | none(nuts) | extra cheese)",
  ]
}

test "elsewhere in an exception, a negating word is text" {
  expect settled("any status except: widowed, never married")
    == "any status except(all(widowed | never married))"
  expect settled("any status except widowed or never married")
    == "any status except(one(widowed | never married))"
  expect settled("any status except never married") == "any status except(never married)"
  expect settled("any answer except yes, no or maybe") == "any answer except(one(yes | no | maybe))"
}
