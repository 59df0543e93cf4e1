import prose_lists { Vocabulary }
import ./grouping_model { Gap, Slot, phrase_of }
import ./helpers { nodes, readings, sequences, settled }

test "a conjunction joins across an aside, which stays with the item after it" {
  passport = "passport or, if you have none, a birth certificate"
  expect nodes(passport)[0].items().map(item => item.text)
    == ["passport", "if you have none, a birth certificate"]
  expect settled(passport) == "one(passport | if you have none, a birth certificate)"
  expect settled("tea or, failing that, coffee") == "one(tea | failing that, coffee)"
  expect settled("tea (or, failing that, coffee)") == "one(tea | failing that, coffee)"
  expect settled("tea or, say, (hot or iced) coffee") == "one(tea | say, (hot or iced) coffee)"
  expect settled("WA, OR or, failing that, CA") == "one(WA | OR | failing that, CA)"
}

test "it doesn't if it's in capitals, or doesn't come right after an item" {
  expect settled("Portland OR, Seattle WA, Boise ID") == "all(Portland OR | Seattle WA | Boise ID)"
  expect settled("wa, or, ca, nv") == "all(wa | or | ca | nv)"
  expect settled("wa; or, ca, nv") == "all(wa | all(or | ca | nv))"
  expect settled("wa and or, ca, nv") == "all(all(wa | or) | ca | nv)"
  expect settled("or, ca, nv") == "all(or | ca | nv)"
  expect settled("(or, ca, nv)") == "all(or | ca | nv)"
  expect settled("us except or, ca, nv") == "us except(all(or | ca | nv))"
}

test "an aside needs two commas, no joining word or semicolon, and an item after it" {
  rest = each(
    "b",
    ", b",
    "b,",
    "b; c",
    "b; c, d",
    "b and c, d",
    "in either case, c",
    "b (c or d), e",
    "b (c; d), e",
    "b except c, d",
    "b, and c",
    "b, etc.",
    "b, except c",
    "b, (c and d)",
    "b, (except c)",
  )
  expect nodes("a or, {rest}")[0].items()[0].text == "a or"
}

// An aside settles no grouping, so the phrase reads as it would with "X" for the aside's words.
fn check(with_aside: Str, aside: Str, plain: Str, words: Vocabulary) {
  expected = readings(plain, words).map(reading => reading.replace("X", "{aside},"))
  expect (with_aside, readings(with_aside, words)) == (with_aside, expected)
}

test "every conjunction joins across an aside, just as it does without one" {
  words = Vocabulary.english()
  item = each("a", "a (b, c)", `"a"`, "both", "either a", "x except a", "x; a", "a-", "OR")
  aside = each("say", "if not (yet)", `as "A, or B" says`, "over 1,000")
  for word in prose_lists.english_words.filter(word => word.role is :joins(_)) {
    for written in [word.text, word.text[..1].upper_ascii() + word.text[1..]] {
      check("{item} {written}, {aside}, z", aside, "{item} {written} X z", words)
    }
  }
}

test "asides change no grouping in any list of up to five items" {
  words = Vocabulary.english()
  (before, after) = each(("", ""), ("either ", ""), ("x (except ", ")"), ("x, except ", "; y"))
  for gaps in sequences(Gap.all, up_to: 4) {
    slots = ([Gap.comma] + gaps).map(gap => Slot { gap })
    items =
      List.filled_by(slots.size, at => if slots[at].gap.has_comma { "i{at}" } else { "X i{at}" })
    plain = before + phrase_of(slots, items) + after
    check(plain.replace(" X", ", say,"), "say", plain, words)
  }
}
