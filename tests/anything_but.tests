// Exceptions that never belong to a none-of group, as in "no nuts, anything but pork".

import prose_lists { Vocabulary }
import ./helpers { lists, nodes, readings, sequences, settled }

test "anything but goes where it would after an ordinary item" {
  phrase = "vegetarian, no nuts, {each("anything", "Everything", "all")} but pork"
  expect settled(phrase) == "all(vegetarian | none(nuts)) except(pork)"
  expect lists(phrase) == (["vegetarian"], ["nuts", "pork"])
  expect settled("burger without onions, anything but pork")
    == "burger details(none(onions)) except(pork)"
}

test "if that's the group itself, it goes on an all-of group that isn't stated" {
  mark = each(",", ";")
  (after, before) = ("no nuts{mark} anything but pork", "anything but pork{mark} no nuts")
  expect lists(after) == ([], ["nuts", "pork"])
  expect lists(before) == ([], ["pork", "nuts"])
  for phrase in [after, before] {
    expect settled(phrase) == "all(none(nuts)) except(pork)"
    expect nodes(phrase)[0].content is :group(group) and not group.is_stated
  }
}

test "it does so after a comma that ends a line too" {
  phrase = "no nuts,\nanything but pork"
  expect settled(phrase) == "all(none(nuts)) except(pork)"
  expect lists(phrase) == ([], ["nuts", "pork"])
}

test "the group keeps an exception of its own" {
  phrase = "no dairy except butter, anything but pork"
  expect settled(phrase) == "all(none(dairy) except(butter)) except(pork)"
  expect lists(phrase) == ([], ["dairy", "pork"])
}

test "other exceptions to something negated are still in neither list" {
  expect settled("no dairy; except butter") == "none(dairy) except(butter)"
  expect lists("no dairy; except butter") == ([], ["dairy"])
  expect settled("no nuts (all but cashews)") == "none(nuts) except(cashews)"
  expect lists("no nuts (all but cashews)") == ([], ["nuts"])
}

test "so is anything but, unless it's right after a comma or a semicolon" {
  expect settled(each("no a anything but b", "no a, (anything but b)")) == "none(a) except(b)"
  expect settled("no a or anything but b") == "none(a | anything) except(b)"
}

test "whatever is in a negated item's brackets stays there" {
  expect settled("no (a, anything but b)") == "none(a) except(b)"
  expect settled("no a (except b, anything but c)") == "none(a) except(b | c)"
  expect settled("no a (b, anything but c)") == "none(a details(b except(c)))"
  expect settled("(no a) (b, anything but c)") == "none(a) details(b except(c))"
}

test "the group's own exceptions are still its own after one that isn't" {
  start = each("no a, anything but b", "no a; all but b", "except b; no a", "(no a, all but b)")
  expect settled("{start}; except c") == "all(none(a) except(c)) except(b)"
}

test "an exception inside anything but goes with it" {
  expect settled("no a, anything but b except c") == "all(none(a)) except(b | c)"
  expect settled("no a except: b, anything but c except d; e except f")
    == "all(none(a) except(all(b | e) | f)) except(c | d)"
}

test "one in the brackets of an exception to the group is moved out" {
  expect settled("no meat except (fish, anything but tuna)")
    == "all(none(meat) except(fish)) except(tuna)"
}

test "one that the list goes on after belongs to the item before it" {
  expect settled("no a, anything but b, no c") == "all(all(none(a)) except(b) | none(c))"
  expect settled("x without a, anything but b, no c")
    == "all(x details(none(a)) except(b) | none(c))"
}

test "it's ruled out in every rival" {
  expect readings("no a, b, anything but c")
    == ["all(none(a | b)) except(c)", "all(none(a) | b) except(c)"]
}

test "the group keeps its etc., and an exception that names nothing" {
  expect settled("no a, etc., anything but b") == "all(none(a) etc) except(b)"
  expect settled("no a except ()") == "none(a) except(all())"
}

// Each way to write a negation, with how it's read and how it's read when it has such an exception.
const negations: List<(Text, Text, Text)> = [
  ("no a or b", "none(a | b)", "all(none(a | b))"),
  ("(no a)", "none(a)", "all(none(a))"),
  ("no a (except b)", "none(a) except(b)", "all(none(a) except(b))"),
  ("no a other than b", "none(a) except(b)", "all(none(a) except(b))"),
  ("c without a", "c details(none(a))", "c details(none(a))"),
]

const starts: List<Text> = [
  "", "x, ", "x or ", "x; ", "x and y or ", "x, except y, and ", "except y; ", "(except y), ",
]

const excepting: List<Text> = [", anything but p", "; all but q", ", everything but: r"]

test "the list is read just as it is with an ordinary item, G, in the negation's place" {
  words = Vocabulary.english()
  (negation, alone, with_exception) = each(negations)
  for rest in sequences(excepting + [" excluding s", ", and t", "; u"], up_to: 2) {
    for start in starts {
      for end in excepting.map(first => first + rest.join("")) {
        expected = readings("{start}G{end}", words).map(
          reading => reading.replace("G except", "{with_exception} except").replace("G", alone)
        )
        phrase = start + negation + end
        expect (phrase, readings(phrase, words)) == (phrase, expected)
      }
    }
  }
}
