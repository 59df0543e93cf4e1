// An exception or a negation whose line is broken after a comma or beside a conjunction.

import ./helpers { readings, settled }

test "it goes on after a comma, and before a conjunction and its item" {
  expect settled(each("no nuts,\ndairy,\nor eggs", "- no nuts,\n- dairy,\n- or eggs"))
    == "none(nuts | dairy | eggs)"
  expect settled("no nuts\nor dairy") == "none(nuts | dairy)"
  expect settled("anything except nuts,\ndairy,\neggs")
    == "anything except(all(nuts | dairy | eggs))"
  expect settled("fruit except figs\nor dates") == "fruit except(one(figs | dates))"
}

test "it has the rivals that it has on one line" {
  expect readings("no onions,\nextra cheese")
    == ["none(onions | extra cheese)", "all(none(onions) | extra cheese)"]
}

test "it still ends at any other break, and at the next negation" {
  expect settled("no onions\nextra cheese") == "all(none(onions) | extra cheese)"
  expect settled("- no nuts,\n- no dairy") == "all(none(nuts) | none(dairy))"
  expect settled("fruit except figs\nbread") == "all(fruit except(figs) | bread)"
}
