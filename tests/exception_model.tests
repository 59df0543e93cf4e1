// Rule 6: what's named as an exception is never listed as included. The items here are 0, 1, 2 and
// so on, and a model says which of them are included.

import prose_lists { Node, Vocabulary }
import ./helpers { nodes, readings, sequences, texts }

// What comes before an item. `mark` is its punctuation, and `word` is its word for "except".
table Gap       | text: Str        | mark: Str | joins: Bool | word: Str {
  comma         | ","              | ","       | false       | ""
  and_word      | " and"           | ""        | true        | ""
  or_word       | " or"            | ""        | true        | ""
  comma_and     | ", and"          | ","       | true        | ""
  semicolon     | ";"              | ";"       | false       | ""
  except_word   | " except"        | ""        | false       | "except"
  other_word    | " Other Than"    | ""        | false       | "other than"
  comma_except  | ", other than"   | ","       | false       | "other than"
  and_except    | " and excluding" | ""        | true        | "excluding"
  clause_except | "; but not"      | ";"       | false       | "but not"
  colon_except  | " except:"       | ""        | false       | "except"
}

fn phrase_of(gaps: [Gap]) -> Text {
  var phrase = "0"
  for at, gap in gaps { phrase.add("{gap.text} {at + 1}") }
  phrase
}

// Follows the rules in NOTES.md for how far an exception runs, from left to right.
fn model_included(gaps: [Gap]) -> List<Text> {
  var included: List<Text> = ["0"]

  // The words of the exceptions since the last item that was included.
  var words = List<Str>(), is_set_off = false, has_list = true
  for at, gap in gaps {
    if gap == :colon_except { break }
    if gap.mark == ";" {
      has_list = gap.word == ""
      words.clear()
    }

    if gap.word != "" {
      words.push(gap.word)
      is_set_off = gap.mark == ","
    } else if has_list {
      ends_aside = is_set_off and gap == :comma_and
      has_own = gaps.get(at + 1) is some(next)
        and next is :except_word | :other_word | :colon_except
        and words.all(word => word == next.word)
      if ends_aside or has_own { words.clear() }
      if gap.mark == "," { is_set_off = false }
    }

    if words.is_empty() { included.push("{at + 1}") }
  }

  included
}

fn included(node: Node) -> List<Text> { node.items().map(item => item.text) }

fn excepted(node: Node) -> List<Text> {
  inner: List<Text> = if node.content is :group(group) {
    group.members.flat_map(excepted)
  } else {
    []
  }

  inner + node.exceptions.flat_map(included)
}

fn check(gaps: [Gap], words: Vocabulary) {
  expected = model_included(gaps)
  others = List.filled_by(gaps.size + 1, at => "{at}").filter(item => not expected.has(item))
  phrase = phrase_of(gaps)
  for reading in nodes(phrase, words) {
    expect (phrase, included(reading)) == (phrase, expected)
    expect (phrase, excepted(reading).sorted()) == (phrase, others.sorted())
    expect (phrase, texts(reading.ruled_out())) == (phrase, others)
  }
}

test "every phrase of up to six items includes just what the model does" {
  set_time_limit(120s)
  words = Vocabulary.english()
  for gaps in sequences(Gap.all, up_to: 5) { check(gaps, words) }
}

type Gaps = List<Gap> where it.size <= 12

test "longer phrases include just what the model does" (gaps: Gaps) {
  check(gaps, Vocabulary.english())
}

// This doesn't use the model. Whatever comes before and after it, the middle of "except a, b, c" is
// left out.
test "no other exception lets in an item from the middle of one" (before: Gaps, after: Gaps) {
  middle = each("a, b, c", "a, b and c", "a, b, or c", "a and b or c", "a or b, c")
  word = each(" except", ", except", "; except")
  phrase = "{phrase_of(before)}{word} {middle}{phrase_of(after).trim_prefix("0")}"
  for reading in nodes(phrase) {
    expect not included(reading).has("a") and not included(reading).has("b")
  }
}

test "of any two words for except, only the same one lets an item back in" {
  words = Vocabulary.english()
  excepts = prose_lists.english_words.filter(word => word.role is :excepts | :excepts_from_all)
  link = each(",", " and", " or", ", and", ", or")
  for first in excepts {
    for second in excepts {
      for written in [second.text, second.text.upper_ascii(), "{second.text}:"] {
        phrase = "x {first.text} a, b{link} c {written} d"
        expected: List<Text> = if first == second { ["x", "c"] } else { ["x"] }
        for reading in nodes(phrase, words) {
          expect (phrase, included(reading)) == (phrase, expected)
        }
      }
    }
  }
}

// Returns the ways to write two items, a and b, that a pair or a hanging hyphen ties together.
fn tied_items() -> List<Text> {
  var found = List<Text>()
  for comma in ["", ","] {
    found.push("either a{comma} or b")
    found.push("either a, c{comma} or b")
    found.push("both a{comma} and b")
  }

  for link in [",", " and", " or", ", and", ", or"] {
    found.push("a-{link} b-x")
    found.push("a- (c, d){link} b-x")
    found.push("a-x{link} -b")
  }

  found
}

fn includes(node: Node, word: Str) -> Bool {
  included(node).any(text => text.replace("-", " ").words().has(word))
}

// Nor does this, since the model has no pairs or hyphens.
test "items that are tied together are both included, or both left out" {
  words = Vocabulary.english()
  endings = sequences(Gap.all, up_to: 1).map(gaps => copy phrase_of(gaps).trim_prefix("0"))
  for before in sequences(Gap.all, up_to: 2)[1..] {
    start = phrase_of(before).trim_suffix("{before.size}")
    for phrase in tied_items().flat_map(tied => endings.map(ending => start + tied + ending)) {
      for reading in nodes(phrase, words) {
        expect (phrase, includes(reading, "a")) == (phrase, includes(reading, "b"))
      }
    }
  }
}

test "whatever sets an except apart, nothing in the list after it is included" {
  words = Vocabulary.english()
  marks_before: List<Text> = [" ", ",", ", ", "; ", "—", "–", "--", ":", ".", "…", " *", ` "y"`]
  marks_after: List<Text> = [" ", ":", ": ", ",", ", ", ":, ", ", say, ", "—", "–", "--", `"y" `]
  for word in prose_lists.english_words.filter(word => word.role is :excepts | :excepts_from_all) {
    // The dot of an abbreviation is enough.
    for after in marks_after + if word.text.ends_with(".") { [""] } else { [] } {
      for before in marks_before {
        phrase = "x{before}{word.text}{after}a, b, and c"
        listed = nodes(phrase, words).flat_map(included)
        expect (phrase, listed.map(item => item.starts_with("x"))) == (phrase, [true])
      }
    }
  }
}

test "a comma after except doesn't set the exception off" {
  expect included(nodes("x except, a, and b")[0]) == ["x"]
}

test "after a conjunction, anything but reads just as anything except does" {
  words = Vocabulary.english()
  subject = each("all", "anything", "Everything")
  link = each(" or", " and", ", or", "; and")
  for before in sequences(Gap.all, up_to: 2) {
    for after in sequences(Gap.all, up_to: 1) {
      (start, rest) = ("{phrase_of(before)}{link} {subject}", phrase_of(after))

      // They're different joining words, so each phrase keeps to one of them.
      with_but = "{start} but {rest}".replace(" except", " {subject} but")
      expect readings(with_but, words) == readings("{start} except {rest}", words)
    }
  }
}
