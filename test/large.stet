// Parses phrases of up to three megabytes, in the shapes that could take more than linear time or
// stack.

import prose_lists { Vocabulary }

const repeats = 100_000

// A phrase is `piece` many times over, and then `ending`.
type Case { piece: Str, ending: Str, item_count: Int }

const cases: [Case] = [
  Case { piece: "dark red, ", ending: "or blue", item_count: repeats + 1 },
  Case { piece: "a and b or ", ending: "c", item_count: 2 * repeats + 1 },
  Case { piece: "a, and b, or ", ending: "c", item_count: 2 * repeats + 1 },
  Case { piece: "a or b and c; ", ending: "d", item_count: 3 * repeats + 1 },
  Case { piece: "either a or b and ", ending: "c", item_count: 2 * repeats + 1 },
  Case { piece: "either a, ", ending: "or b", item_count: repeats + 1 },
  Case { piece: "pre-, ", ending: "or post-sale", item_count: repeats + 1 },
  Case { piece: "a except b, ", ending: "c except d", item_count: repeats + 1 },
  Case { piece: "a except both b and ", ending: "c except d", item_count: 1 },
  Case { piece: "a except: b; ", ending: "c", item_count: 1 },
  Case { piece: "a or, say, ", ending: "b", item_count: repeats + 1 },
  Case { piece: "'a ('$b, c'), ", ending: "d", item_count: repeats + 1 },
  Case { piece: "a (or b) ", ending: "(or c)", item_count: 2 },
  Case { piece: "Research and ", ending: "Development", item_count: repeats },
  Case { piece: "'a boys' ", ending: "x", item_count: 1 },
  Case { piece: ". . . ", ending: "x", item_count: 1 },
  Case { piece: "…!", ending: "x", item_count: 1 },
  Case { piece: "etc., ", ending: "x", item_count: 1 },
  Case { piece: "• dark red.\r\n", ending: "or blue", item_count: repeats + 1 },
  Case { piece: "- twenty\n- five\n", ending: "x", item_count: 2 * repeats + 1 },
  Case { piece: "a (b\nc)\n", ending: "x", item_count: repeats + 1 },
  Case { piece: "- .\n\n", ending: "x", item_count: 1 },
  Case { piece: "- a, or\n", ending: "x", item_count: repeats + 1 },
  Case { piece: "OR\n", ending: "x", item_count: repeats + 1 },
  Case { piece: "'a, 'til b', ", ending: "x", item_count: repeats + 1 },
  Case { piece: "'a, ", ending: "b'", item_count: 1 },
]

fn one_line(label: Str) -> Text { label.replace("\n", `\n`).replace("\r", `\r`) }

fn check(label: Str, phrase: Str, item_count: Int) -> Bool {
  vocabulary = Vocabulary.english(["Research and Development"])
  started = Clock.monotonic()
  counts: List<Int> = match prose_lists.parse(phrase, vocabulary, limit: 3) {
    :settled(node) => [node.items().size]
    :ambiguous(rivals) => rivals.readings.map(node => node.items().size)
  }

  Console.print(
    "{one_line(label)}: {phrase.size} bytes, {counts} items, {Clock.monotonic() - started}"
  )
  counts.all(count => count == item_count)
}

// A phrase is `start`, then `piece` many times over, and then "z". Its first reading rules out
// `ruled_out` items.
type NegatedCase { start: Str = "", piece: Str, ruled_out: Int }

const negated_cases: [NegatedCase] = [
  NegatedCase { start: "no ", piece: "a, ", ruled_out: repeats + 1 },
  NegatedCase { start: "no ", piece: "a nor ", ruled_out: repeats + 1 },
  NegatedCase { start: "no ", piece: "a without: b, ", ruled_out: repeats + 1 },
  NegatedCase { start: "either x, ", piece: "no a, ", ruled_out: repeats + 1 },
  NegatedCase { piece: "no: a; ", ruled_out: repeats + 1 },
  NegatedCase { piece: "no a except b, ", ruled_out: repeats },
  NegatedCase { piece: "a except b, no c, ", ruled_out: 2 * repeats + 1 },
  NegatedCase { start: "x except ", piece: "both a and no b, ", ruled_out: 2 * repeats + 1 },
  NegatedCase { piece: "no a, anything but b, ", ruled_out: 2 * repeats + 1 },
  NegatedCase { start: "no x except: y", piece: "; anything but a, ", ruled_out: repeats + 2 },
  NegatedCase { piece: "a (no b), ", ruled_out: repeats },
  NegatedCase { piece: "a without b, ", ruled_out: repeats + 1 },
  NegatedCase { piece: "either a, b without c or d, ", ruled_out: repeats },
  NegatedCase { piece: "both a nor b without c and d, ", ruled_out: 3 * repeats },
  NegatedCase { piece: "- no a\n", ruled_out: repeats },
  NegatedCase { start: "x except\n", piece: "- a\n", ruled_out: repeats + 1 },
  NegatedCase { start: "without\n", piece: "- a\n", ruled_out: repeats + 1 },
  NegatedCase { start: "no ", piece: "a or\n", ruled_out: repeats + 1 },
  NegatedCase { start: "no ", piece: "a,\n- ", ruled_out: repeats + 1 },
  NegatedCase { start: "x except ", piece: "a:\nor ", ruled_out: repeats + 1 },
  NegatedCase { piece: "a,\nno b,\nc\n", ruled_out: 2 * repeats },
  NegatedCase { piece: "a (no b) or,\nsay, ", ruled_out: repeats },
  NegatedCase { start: "free from these:\n", piece: "- a except b\n", ruled_out: repeats + 2 },
  NegatedCase { start: "no: ", piece: "a, all but b; ", ruled_out: 2 * repeats + 1 },
]

fn check_negated(case: NegatedCase) -> Bool {
  phrase = case.start + case.piece.repeat(repeats) + "z"
  started = Clock.monotonic()
  count = match prose_lists.parse(phrase, Vocabulary.english(), limit: 3) {
    :settled(node) => node.ruled_out().size
    :ambiguous(rivals) => rivals.readings[0].ruled_out().size
  }

  time = Clock.monotonic() - started
  Console.print(
    "{one_line(case.start + case.piece)}: {phrase.size} bytes, {count} ruled out, {time}"
  )
  count == case.ruled_out
}

// Many items borrow from one long one. With no `item_count`, the phrase has to be refused.
fn check_sharing(label: Str, phrase: Str, item_count: Int?) -> Bool {
  started = Clock.monotonic()
  is_right = check(label, phrase, item_count else 0) catch :too_much_shared(_) {
    Console.print("{label}: {phrase.size} bytes, refused, {Clock.monotonic() - started}")
    item_count is none
  }

  is_right and Clock.monotonic() - started < 1s
}

fn main() -> u8 {
  var passed = true
  for case in cases {
    phrase = case.piece.repeat(repeats) + case.ending
    if not check(case.piece, phrase, case.item_count) { passed = false }
  }

  for case in negated_cases {
    if not check_negated(case) { passed = false }
  }

  if not check("nested quotes", "“".repeat(repeats) + "”".repeat(repeats), 1) { passed = false }

  depth = prose_lists.max_nesting
  nested = "a or (".repeat(depth) + "b, ".repeat(repeats) + ")".repeat(depth)
  if not check("nested brackets", nested, depth + repeats) { passed = false }

  resuming = "a except b, (no c; ".repeat(depth) + "d, ".repeat(repeats) + ")".repeat(depth)
  if not check("nested exceptions", resuming, depth + repeats) { passed = false }

  wrapped =
    "a,\nb except c,\n(no d\n".repeat(depth) + "e,\n".repeat(repeats / 10) + ")".repeat(depth)
  if not check("nested lines", wrapped, 2 * depth + repeats / 10) { passed = false }

  // Each pair of brackets holds the deepest tree that it can, and the innermost shares an ending.
  deepest = ("either a or both b and ".repeat(depth / 2) + "(").repeat(depth)
    + "c-, d-e"
    + ")".repeat(depth)
  if not check("deepest tree", deepest, depth * depth + 2) { passed = false }

  // The long part of the donor is lent in some of these, and in the others it's only looked at.
  sharers = 12_500
  (hanging, prefixes, leading) =
    ("a-, ".repeat(sharers), "pre-, ".repeat(sharers), ", -c".repeat(sharers))
  (long, hyphens) = ("x".repeat(50_000), "-".repeat(50_000))
  sharing: List<(Text, Text, Int?)> = [
    ("long ending", "{hanging}b-{long}", none),
    ("long ending after a prefix", "{prefixes}post{long}", none),
    ("long beginning", "{long}-b{leading}", none),
    ("long word before an ending", "{hanging}{long}-b", sharers + 1),
    ("hyphens before an ending", "{hanging}b{hyphens}b-b", sharers + 1),
    ("long word after a beginning", "b-{long}{leading}", sharers + 1),
  ]
  for (label, phrase, item_count) in sharing {
    if not check_sharing(label, phrase, item_count) { passed = false }
  }

  if passed { 0 } else { 1 }
}
