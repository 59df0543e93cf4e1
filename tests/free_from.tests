// Exceptions inside a negation that has a colon.

import ./helpers { nodes, settled, texts }

test "the negation goes on when an exception in it ends" {
  phrase = each(
    "free from:\n- nuts\n- dairy except butter\n- eggs",
    "free from: nuts; dairy except butter; eggs",
  )
  expect settled(phrase) == "none(nuts | dairy except(butter) | eggs)"
  expect nodes(phrase)[0].items() == []
  expect texts(nodes(phrase)[0].ruled_out()) == ["nuts", "dairy", "eggs"]
}

test "it does so wherever a list would resume" {
  expect settled("free from: dairy, except butter, and eggs") == "none(dairy except(butter) | eggs)"
  expect settled("free from: nuts except pecans, dairy except butter")
    == "none(nuts except(pecans) | dairy) except(butter)"
}

test "an exception after the last item is still the group's" {
  expect settled("free from: nuts; dairy except butter") == "none(nuts | dairy) except(butter)"
}

test "another negation that ends the exception ends the group too" {
  expect settled("free from: dairy except butter, no nuts")
    == "all(none(dairy) except(butter) | none(nuts))"
}
