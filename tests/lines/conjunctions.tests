// A conjunction beside a line break joins the two lines. If it has nothing to join, it's an item,
// as the `OR` of Oregon is.

import prose_lists { Rivals, Vocabulary }
import random
import ../helpers { nodes, pick, readings, settled }
import ../phrases { vocabulary }
import ./layout { breaks, bullets }

test "a conjunction that ends a line, or has one to itself, joins the next" {
  expect settled("- a passport, or\n- a driving licence") == "one(a passport | a driving licence)"
  expect settled(each("tea or\ncoffee", "tea\nor\ncoffee")) == "one(tea | coffee)"
  expect settled("- red;\n- green; or\n- blue.") == "one(red | green | blue)"
  expect settled("- soup and bread, or\n- salad") == "one(all(soup | bread) | salad)"
  expect settled("burger (no onions) and\nfries") == "all(burger details(none(onions)) | fries)"
}

test "mixed conjunctions at the ends of lines give rivals" {
  phrase = "tea or\ncoffee and\ncake"
  expect readings(phrase, limit: 4)
    == ["one(tea | all(coffee | cake))", "all(one(tea | coffee) | cake)"]
  expect prose_lists.parse(phrase, Vocabulary.english(), limit: 1)
    == :ambiguous(Rivals { readings: nodes(phrase)[..1], has_more: true })
}

test "a conjunction is text if it doesn't stand between items" {
  phrase = each("or\ntea", "tea or\netc.", "tea or\nexcept green", "a and or\nb", "a or\n, b")
  expect readings(phrase) == readings(phrase.replace("\n", "; "))
}

test "the item on either side of it may be a conjunction in capitals" {
  expect settled("Portland, OR or\nSeattle, WA") == "one(all(Portland | OR) | all(Seattle | WA))"
  expect settled("WA or\nOR{each("", "\n")}") == "one(WA | OR)"
  expect settled("WA or\nOR except Portland") == "one(WA | OR except(Portland))"
}

test "anything but still runs to the end of brackets that a conjunction and a break come before" {
  phrase = each("vegan or\n(anything but pork; beef)", "vegan or (\nanything but pork\nbeef)")
  expect settled(phrase) == "vegan except(all(pork | beef))"
  expect settled("vegan (or\nanything but pork)") == "one(vegan | anything except(pork))"
}

test "a conjunction that no exception or negation holds is read as if it began the next line" {
  line = each("tea", "no nuts\ntea", "no nuts; tea", "pie (no nuts)")
  next = each("coffee", "anything but pork")
  expect readings("{line} or\n{next}") == readings("{line}; or {next}")
}

// Each of these begins and ends with an item.
const whole_lines: List<Text> = [
  "a", "a, b", "a and b", "a or b", "a, OR", "either a", "(a; b)", "a (no b)", "a (except b)",
  "pre-", "a, NOR",
]

const conjunctions: List<Text> = [" or", " and", ", or", "; and", " &", " And/or", ", as well as"]

test "a conjunction between items is read the same wherever the break beside it is" {
  set_time_limit(120s)
  words = vocabulary()
  var rng = random.new(5)
  for _ in 0..3000 {
    var phrase = pick(whole_lines, edit rng)
    var expected = copy phrase
    for _ in 0..=rng.below(3) {
      (link, line) = (pick(conjunctions, edit rng), pick(whole_lines, edit rng))
      (mark, word) = (link[..link.bytes.find_or_end(' ')], link.trim_chars(ascii_set(",; ")))
      gap = pick(breaks, edit rng) + pick(bullets + [""], edit rng)
      phrase.add("{mark}{pick([" ", gap], edit rng)}{word}{gap}{line}")
      expected.add("{mark}\n{word} {line}")
    }

    expect (phrase, readings(phrase, words, limit: 21))
      == (phrase, readings(expected, words, limit: 21))
  }
}

test "OR can be the first item under a word that ends its line" {
  expect settled(each("not:\nOR\nWA", "not:\n- OR\n- WA", "free from:\nOR, WA")) == "none(OR | WA)"
  expect settled("any state except\nOR\nWA") == "any state except(all(OR | WA))"
}

test "OR can be the last item of an exception or a negation" {
  expect settled("any state except OR\nCanada") == "all(any state except(OR) | Canada)"
  expect settled("not OR\nCanada") == "all(none(OR) | Canada)"
  expect settled("any state except WA and OR\nCanada")
    == "all(any state except(all(WA | OR)) | Canada)"
}

test "a colon leaves OR nothing to join, and nor does a comma after except" {
  expect settled("not:\nOR (Oregon)\nWA") == "none(OR (Oregon) | WA)"
  expect settled("any state except,\nOR, WA") == "any state except(all(OR | WA))"
  expect settled("any state except, OR\nCanada") == "all(any state except(OR) | Canada)"
}

test "under a word that ends its line, such an item needn't be in capitals" {
  expect settled("not:\nor\nwa") == "none(or | wa)"
  expect settled("any state except\nor, wa") == "any state except(all(or | wa))"
}

test "OR is an item alone on its line or at its end, unless a negation goes on there" {
  expect settled("Portland, OR\nSeattle, WA") == "all(all(Portland | OR) | all(Seattle | WA))"
  expect settled("WA\nOR\nCA") == "all(WA | OR | CA)"
  expect settled("not:\nWA\nOR\nCA") == "none(WA | OR | CA)"
  expect settled("no nuts OR\ndairy") == "none(nuts | dairy)"
}

const ruling: List<Text> = [
  "x except", "x except:", "all but", "not", "not:", "x without", "x, no:",
]

// In each of these, the # is alone on its line, or has nothing to join on one side.
const places: List<Text> = [
  " #\nCA",
  " WA and #\nCA",
  " WA OR #\nCA",
  " WA nor #\nCA",
  " WA, other than #\nCA",
  "\n#",
  "\n#\nCA",
  "\n#, CA",
  "\n#; CA",
  "\n# and CA",
  "\nWA\n#\nCA",
  "\nWA or #\nCA",
  " WA\n#\nCA",
  " WA,\n#\nCA",
  " WA or\n#\nCA",
  " WA OR\n#\nCA",
  " WA nor\n#\nCA",
  " WA and\n#, CA",
]

test "a conjunction with nothing to join is read as any other state would be" {
  (word, gap) = (each("OR", "AND"), each("\n", "\r\n- ", " \n.\n"))
  for start in ruling {
    for place in places {
      phrase = start + place.replace("\n", gap)
      expected = readings(phrase.replace("#", "ID")).map(reading => reading.replace("ID", word))
      expect (phrase, readings(phrase.replace("#", word))) == (phrase, expected)
    }
  }
}
