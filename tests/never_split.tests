// Rules 1 and 2, on the items that a caller gets. Each test writes a name, a passage or a number
// into a phrase, so it knows where that is without asking the parser.

import prose_lists { Span, Vocabulary }
import ./helpers { all_items, nodes }

// One item holds all of `whole`, and no other item borrows just a part of it.
fn is_kept(before: Str, whole: Str, after: Str, words: Vocabulary) -> Bool {
  (start, end) = (before.size, before.size + whole.size)
  nodes(before + whole + after, words).all(reading => {
    items = all_items(reading)
    items.any(
      item => item.span.start <= start and end <= item.span.end and item.text.contains(whole)
    )
      and not items.any(
        item => item.shared is some(shared)
          and (start < shared.start < end or start < shared.end < end)
      )
  })
}

// Returns the phrases in which it isn't kept, so that a failure shows them.
fn splits(whole: Str, words: Vocabulary) -> List<Text> {
  var found = List<Text>()
  for (before, after) in surroundings {
    if not (is_kept(before, whole, after, words) catch _ { false }) {
      found.push(before + whole + after)
    }
  }

  found
}

const surroundings: List<(Text, Text)> = [
  ("", ""),
  ("", "."),
  ("x,", ",y"),
  ("x;", ";y"),
  ("x and ", " or y"),
  ("the ", " one, y"),
  ("x:", ":y"),
  ("x/", "/y"),
  ("(", ")"),
  ("x [y,", "]"),
  ("x (or ", ")"),
  ("", "(x, y)"),
  ("either ", " or y"),
  ("x except ", ", y except z"),
  ("x except:", "…"),
  ("pre- and ", "-based"),
  ("", "- or y-based"),
  ("", "-owned and -run"),
  ("kids' x, ", ", men's y"),
  (`12" x, `, `, 6" y`),
]

const marks: List<(Text, Text)> = [
  (`"`, `"`),
  ("'", "'"),
  ("“", "”"),
  ("‘", "’"),
  ("„", "“"),
  ("«", "»"),
  ("「", "」"),
]

const passages: List<Text> = [
  "a, b", "a; b", "a and b or c", "a except b", "either a or b", "a, etc.", "pre- and post-sale",
  "a (b, c", "a), b", "(a, b)", "$5, b", "a, 5", "a, b,", "a, b!", "Ben's, b", "cats, dogs", "é, ü",
]

fn quoted(text: Str) -> List<Text> { marks.map(((open, close)) => open + text + close) }

test "a passage in any marks stays whole, whatever touches it" {
  words = Vocabulary.english()
  for passage in passages.flat_map(text => quoted(text)) { expect splits(passage, words) == [] }
}

test "so does one that holds another" {
  words = Vocabulary.english()
  for inner in ["b, c", "$5, c", "(b, c)", "b, cats"].flat_map(text => quoted(text)) {
    texts = ["a, {inner} d, e", "a, ({inner}), e", "{inner}, e", "a, {inner}", inner, "a,{inner},e"]
    for passage in texts.flat_map(text => quoted(text)) {
      // The same mark closes one of these styles and opens the other.
      if passage.contains("„") and passage.contains("”") {
        expect nodes(passage, words) fails :unclosed_quote(_)
      } else {
        expect (passage, is_kept("", passage, "", words)) == (passage, true)
      }
    }
  }
}

test "so do two in a row" {
  words = Vocabulary.english()
  gaps = [(",", ""), (" or ", ""), (" x,", ""), (" or (", ")"), (" ", ""), ("/", ""), ("", "")]
  for first in ["a, b", "a, cats", "a, 5", "a,"].flat_map(text => quoted(text)) {
    for second in ["b, c", "$5, c", "(b, c)"].flat_map(text => quoted(text)) {
      for (gap, end) in gaps {
        are_kept =
          is_kept("", first, gap + second + end, words) and is_kept(first + gap, second, end, words)
        expect (first, gap, second, are_kept) == (first, gap, second, true)
      }
    }
  }
}
