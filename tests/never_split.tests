// Rules 1 and 2, on the items that a caller gets. Each test writes a name, a passage or a number
// into a phrase, so it knows where that is without asking the parser.

import prose_lists { Vocabulary }
import random
import unicode
import ./helpers { all_items, nodes, sequences }

// One item holds all of `whole`, and no other item borrows just a part of it.
fn is_kept(before: Str, whole: Str, after: Str, words: Vocabulary) -> Bool {
  (start, end) = (before.size, before.size + whole.size)
  nodes(before + whole + after, words).all(reading => {
    items = all_items(reading)
    items.any(
      item => item.span.start <= start and end <= item.span.end and item.text.contains(whole)
    )
      and not items.any(
        item => item.shared is some(shared)
          and (start < shared.start < end or start < shared.end < end)
      )
  })
}

// Returns the phrases in which it isn't kept, so that a failure shows them.
fn splits(whole: Str, words: Vocabulary) -> List<Text> {
  var found = List<Text>()
  for (before, after) in surroundings {
    if not (is_kept(before, whole, after, words) catch _ { false }) {
      found.push(before + whole + after)
    }
  }

  found
}

const surroundings: List<(Text, Text)> = [
  ("", ""),
  ("", "."),
  ("x,", ",y"),
  ("x;", ";y"),
  ("x and ", " or y"),
  ("the ", " one, y"),
  ("x:", ":y"),
  ("x/", "/y"),
  ("(", ")"),
  ("x [y,", "]"),
  ("x (or ", ")"),
  ("", "(x, y)"),
  ("either ", " or y"),
  ("x except ", ", y except z"),
  ("x except:", "…"),
  ("pre- and ", "-based"),
  ("", "- or y-based"),
  ("", "-owned and -run"),
  ("kids' x, ", ", men's y"),
  (`12" x, `, `, 6" y`),
]

const marks: List<(Text, Text)> = [
  (`"`, `"`),
  ("'", "'"),
  ("“", "”"),
  ("‘", "’"),
  ("„", "“"),
  ("«", "»"),
  ("「", "」"),
  ("‹", "›"),
  ("『", "』"),
]

const passages: List<Text> = [
  "a, b", "a; b", "a and b or c", "a except b", "either a or b", "a, etc.", "pre- and post-sale",
  "a (b, c", "a), b", "(a, b)", "$5, b", "a, 5", "a, b,", "a, b!", "Ben's, b", "cats, dogs", "é, ü",
]

fn quoted(text: Str) -> List<Text> { marks.map(((open, close)) => open + text + close) }

test "a passage in any marks stays whole, whatever touches it" {
  words = Vocabulary.english()
  for passage in passages.flat_map(text => quoted(text)) { expect splits(passage, words) == [] }
}

test "so does one that holds another" {
  words = Vocabulary.english()
  for inner in ["b, c", "$5, c", "(b, c)", "b, cats"].flat_map(text => quoted(text)) {
    texts = ["a, {inner} d, e", "a, ({inner}), e", "{inner}, e", "a, {inner}", inner, "a,{inner},e"]
    for passage in texts.flat_map(text => quoted(text)) {
      // The same mark closes one of these styles and opens the other.
      if passage.contains("„") and passage.contains("”") {
        expect nodes(passage, words) fails :unclosed_quote(_)
      } else {
        expect (passage, is_kept("", passage, "", words)) == (passage, true)
      }
    }
  }
}

// A passage that ends like a plural or a measure can't be told from a shorter one with an
// apostrophe after it, so these end in other ways.
test "so does one with words that end in apostrophes" {
  words = Vocabulary.english()
  shortened: List<Text> = ["boys'", "singin'", "N'", "’n’", "'n'", "o'", "ol'", "po’", "6'", "b"]
  for inside in sequences(shortened, up_to: 2) {
    for ending in ["c", "c!", "c,"] {
      for passage in quoted("a {inside.join(" ")} b, {ending}") {
        expect splits(passage, words) == []
      }
    }
  }
}

test "so does one with words that begin with apostrophes" {
  words = Vocabulary.english()
  shortened: List<Text> = ["'til", "'Em,", "‘cause", "’em", "'69", "'80s", "'n'", "b,", "and"]
  for inside in sequences(shortened, up_to: 2) {
    for ending in ["c", "'Em", "'69"] {
      for passage in quoted("a, {inside.join(" ")} {ending}") {
        expect splits(passage, words) == []
      }
    }
  }
}

test "so do two in a row" {
  words = Vocabulary.english()
  gaps = [(",", ""), (" or ", ""), (" x,", ""), (" or (", ")"), (" ", ""), ("/", ""), ("", "")]
  for first in ["a, b", "a, cats", "a, 5", "a,"].flat_map(text => quoted(text)) {
    for second in ["b, c", "$5, c", "(b, c)"].flat_map(text => quoted(text)) {
      for (gap, end) in gaps {
        are_kept =
          is_kept("", first, gap + second + end, words) and is_kept(first + gap, second, end, words)
        expect (first, gap, second, are_kept) == (first, gap, second, true)
      }
    }
  }
}

const numbers: List<Text> = [
  "1,000", "3,5", "0,9", "1,2,3", "$2,500,000.50", "-1,5", "1,000kg", "A1,2b",
  "१,००,०००", "٣,٥", "１，０００",
]

test "a number stays whole, whatever touches it" {
  words = Vocabulary.english()
  for number in numbers { expect splits(number, words) == [] }

  // A range is two numbers, and an ending may begin at its hyphen.
  for (before, after) in surroundings {
    expect is_kept(before, "1,000", "-2,000{after}", words)
    expect is_kept("{before}1,000-", "2,000", after, words)
  }
}

test "a comma divides unless it has a digit on each side" {
  (left, right) = (each("0", "9", "x1", "1x", "1 ", "1."), each("0", "9", "x1", "1x", " 1", ".1"))
  is_number = left.bytes[left.size - 1].is_digit() and right.bytes[0].is_digit()
  expect nodes("{left},{right}")[0].items().size == if is_number { 1 } else { 2 }
}

// Everything that would divide a phrase, or be dropped from it, if it weren't in a name.
const name_parts: List<Text> = [
  "and", "or", "&", "as well as", "either", "both", "except", "etc", "…", ".", ",", ";", "(", ")",
  "]", "-", "pre", "é", "7",
]

// "Ab" keeps a name from matching its surroundings too.
test "every name of up to three parts stays whole, whatever touches it" {
  set_time_limit(120s)
  for parts in sequences(name_parts, up_to: 2) {
    for at in 0..=parts.size {
      name = (parts[..at] + ["Ab"] + parts[at..]).join(" ")
      expect splits(name, Vocabulary.english([name])) == []
    }
  }
}

test "a name stays whole in any case and spacing" (seed: u64) {
  var rng = random.new(seed), name = "Ab", written = "aB"
  for _ in 0..=rng.below(6) {
    part = name_parts[rng.below(name_parts.size)]
    name.add(" {part}")
    is_word = part.chars.all(char => unicode.is_letter(char) or char.is_space() or char.is_digit())
    spaces: List<Text> = if is_word { [" ", "\n ", "\u{a0}"] } else { ["", " ", "\t"] }
    written.add(spaces[rng.below(spaces.size)])
    written.add(if rng.below(2) == 0 { part } else { unicode.upper(part) })
  }

  expect splits(written, Vocabulary.english([name])) == []
}

// Unlike those above, these phrases needn't make sense, and some are refused.
test "names and numbers stay whole among odd characters" (seed: u64) {
  parts: List<Text> = [
    "1", "1", ",", ",", ";", " ", "(", ")", "-", ".", "'", "\"", " and ", " or ", " except ",
  ]
  names: List<Text> = ["1;", "-,", ") and (", ". or -", "except ."]
  words = Vocabulary.english(names)
  var rng = random.new(seed)
  for _ in 0..50 {
    phrase = List.filled_by(rng.below(14), _ => parts[rng.below(parts.size)]).join("")
    _ = nodes(phrase, words) catch _ { continue }
    for whole in names + ["1,1"] {
      for at in 0..phrase.size {
        (before, rest) = (phrase[..at], phrase[at..])
        is_in_word = whole == "1;" and before.ends_with("1")
        if rest.strip_prefix(whole) is some(after) and not is_in_word {
          expect (phrase, is_kept(before, whole, after, words)) == (phrase, true)
        }
      }
    }
  }
}
