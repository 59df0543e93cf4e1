// Rules 6 and 8, and the other rules where they meet negations. These need no model.

import prose_lists { Item, Node, Vocabulary }
import random
import ./helpers { all_items, nodes, pick, sequences, texts, wanted, without_negations }
import ./phrases { Fragment, closed, vocabulary }

const limit = 50

const negating: List<Text> = ["no", "without", "with no", "nor", "free from:", "not sure"]

const items: List<Text> =
  Fragment.all.filter(fragment => fragment.is_item).map(fragment => fragment.text)

const links: List<Text> = [",", ",", "and", "or", "or", ", and", ", or", ", nor", ";", "except"]

const any_words: List<Text> = Fragment.all.map(fragment => fragment.text) + negating

// Returns a list with many negations, pairs and brackets, and a few stray words.
fn draw_phrase(edit rng: random.Rng) -> Text {
  var words = List<Text>()
  for at in 0..=rng.below(6) {
    if at > 0 { words.push(pick(links, edit rng)) }
    if rng.below(4) == 0 { words.push(pick(["either", "both", "("], edit rng)) }
    if rng.below(4) == 0 { words.push(pick(items, edit rng)) }
    if rng.below(2) == 0 { words.push(pick(negating, edit rng)) }
    words.push(pick(items, edit rng))
  }

  for _ in 0..rng.below(4) {
    words.insert(rng.below(words.size + 1), pick(any_words, edit rng))
  }

  closed(words)
}

fn negated(node: Node) -> List<Item> {
  own: List<Item> = match node.content {
    :item(_) => []
    :group(group) => group.members.flat_map(negated)
    :none_of(members) => members.flat_map(all_items)
  }

  own + (node.details + node.exceptions).flat_map(negated)
}

fn overlap(first: Item, second: Item) -> Bool {
  first.span.start < second.span.end and second.span.start < first.span.end
}

fn check(phrase: Str, words: Vocabulary, plain: Vocabulary) {
  readings = nodes(phrase, words, limit)
  included = wanted(readings[0])
  for at, reading in readings {
    // Rule 6, as far as the rivals show what a negation may reach.
    for item in negated(reading) {
      expect (phrase, included.filter(other => overlap(item, other))) == (phrase, [])
      expect (phrase, reading.items().has(item)) == (phrase, false)
    }

    // Rule 4.
    expect (phrase, readings[..at].has(reading)) == (phrase, false)

    // Rules 1, 2 and 5.
    found = all_items(reading).map(item => copy phrase[item.span.start..item.span.end])
    for text in items {
      expect (phrase, found.sum(own => own.count(text))) == (phrase, phrase.count(text))
    }

    ruled_out = reading.ruled_out()
    expect ruled_out.map(item => item.span.start).is_sorted()
    expect not wanted(reading).any(item => ruled_out.has(item))
  }

  // Rule 8, which goes for negating words that are all text too.
  if negated(readings[0]).is_empty() {
    expect (phrase, readings) == (phrase, nodes(phrase, plain, limit))
  }
}

fn plain_vocabulary() -> Vocabulary { without_negations([Fragment.known_name.text]) }

test "lists with negations keep the rules" (seed: u64) {
  (words, plain) = (vocabulary(), plain_vocabulary())
  var rng = random.new(seed)
  for _ in 0..50 { check(draw_phrase(edit rng), words, plain) }
}

test "so does every phrase of up to five words and marks" {
  set_time_limit(120s)
  (words, plain) = (vocabulary(), plain_vocabulary())
  few: List<Text> = ["red", "no", "without", "nor", ",", "or", "either", "except", "etc.", "(", ")"]
  first = each(few)
  for rest in sequences(few, up_to: 4) { check(closed([first] + rest), words, plain) }
}

// What a negation must reach is A and B.
const must_reach: List<Text> = [
  "no A, x or B",
  "neither A, x nor B",
  "x without A or B",
  "x without A, y nor B",
  "x (no A or B)",
  "x without both A and B",
  "no A- and B-x",
  "either x without A or B or y",
  "free from: A; x, no y and B",
]

test "whatever surrounds a negation, no reading includes what it must reach" (seed: u64) {
  words = vocabulary()
  var rng = random.new(seed)
  for negation in must_reach {
    phrase = "{draw_phrase(edit rng)} x; {negation}, x; {draw_phrase(edit rng)}"
    for reading in nodes(phrase, words, limit) {
      included = wanted(reading).filter(item => item.text.has('A') or item.text.has('B'))
      expect (phrase, included) == (phrase, [])
    }
  }
}

// Returns what may follow a word for "except", with any other exceptions inside it. Each of its
// items has an E.
fn draw_excepted(edit rng: random.Rng) -> Text {
  forms: List<Text> = [
    "E",
    "E-",
    "E without E",
    "E (E, no E)",
    "both E and no E",
    "either E, no E or E",
  ]
  var text = pick(forms + ["no E"], edit rng)
  for _ in 0..rng.below(4) {
    text.add(pick([", ", " and ", " or ", " or no ", ", or no ", " other than no "], edit rng))
    text.add(pick(forms[..4], edit rng))
  }

  text
}

// Each of these begins with a negation, which must reach A and B.
const resuming: List<Text> = [
  "no A, x or B",
  "neither A, x nor B",
  "without both A and B",
  "not A- and B-x",
  "(no A or B)",
  "either no A or no B",
  "free from: A; x, no y and B",
  "no A except y, no B",
]

// What comes before the exception, and whether that makes it an exception to something negated.
const subjects: List<(Text, Bool)> = [
  ("x", false),
  ("", false),
  ("no x", true),
  ("x without y", true),
]

test "whatever an exception holds, it and a negation after it are both kept" (seed: u64) {
  words = vocabulary()
  var rng = random.new(seed)
  for negation in resuming {
    (subject, is_negated) = subjects[rng.below(subjects.size)]
    link = pick([",", " and", ", and"], edit rng)
    clause = "{subject} except {draw_excepted(edit rng)}{link} {negation}"
    middle = if rng.below(2) == 0 { "{clause}, x" } else { "x (x; {clause})" }

    // The first exception and the negation that ends it stop any "free from:" that was drawn.
    phrase = "{draw_phrase(edit rng)} x except x, no x; {middle}; {draw_phrase(edit rng)}"
    for reading in nodes(phrase, words, limit) {
      expect (phrase, wanted(reading).filter(item => item.text.has('E'))) == (phrase, [])

      ruled_out = texts(reading.ruled_out())
      expect (phrase, ruled_out.count(text => text.get(0) is some('A' | 'B'))) == (phrase, 2)
      expect (phrase, ruled_out.sum(text => text.count("E")))
        == (phrase, if is_negated { 0 } else { phrase.count("E") })
    }
  }
}

// What comes before a drawn list that ends with "anything but", and what comes after it.
const surroundings: List<(Text, Text)> = [
  ("", ""),
  ("no x, ", ""),
  ("x (x; ", ") or x"),
  ("no x; (etc.; ", ")"),
  ("no x except: ", ""),
  ("no x except y (y; ", ")"),
  ("(no x) without y except (y; ", ")"),
]

// Whether an item with a P is in an exception of a none-of group.
fn allows_p(node: Node) -> Bool {
  is_own = node.content is :none_of(_)
    and node.exceptions.flat_map(all_items).any(item => item.text.has('P'))
  is_own
    or (node.content is :group(group) and group.members.any(allows_p))
    or node.details.any(allows_p)
}

fn check_p_is_ruled_out(phrase: Str, words: Vocabulary) {
  for reading in nodes(phrase, words, limit) {
    count = reading.ruled_out().sum(item => item.text.count("P"))
    expect (phrase, count, allows_p(reading)) == (phrase, phrase.count("P"), false)
  }
}

test "whatever comes before anything but, what it excepts is ruled out" (seed: u64) {
  words = vocabulary()
  var rng = random.new(seed)
  for (start, end) in surroundings {
    word = pick([", anything but", "; everything but", ", all but:"], edit rng)
    excepted = pick(["P", "P, P or P", "P (P, P)", "P other than P", "(P, all but P)"], edit rng)
    rest = pick(["", ", no x", " and no x except y", "; {draw_phrase(edit rng)}"], edit rng)
    for before in [draw_phrase(edit rng), "no x", "(no x)", "no x except y", "x without y"] {
      check_p_is_ruled_out("{start}{before}{word} {excepted}{rest}{end}", words)
    }
  }
}

test "so is any exception that comes before a negation" (seed: u64) {
  words = vocabulary()
  var rng = random.new(seed)
  before: List<Text> = ["except P;", "except P,", "(except P),", "(except P) without y,"]
  for start in before {
    check_p_is_ruled_out("{start} no x {draw_phrase(edit rng)}", words)
  }
}

test "everything after except: reads as it does with no negating words" (seed: u64) {
  (words, plain) = (vocabulary(), plain_vocabulary())
  var rng = random.new(seed)
  for _ in 0..10 {
    phrase = "x except: {draw_phrase(edit rng)}"
    expect (phrase, nodes(phrase, words, limit)) == (phrase, nodes(phrase, plain, limit))
  }
}
