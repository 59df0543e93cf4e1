// Rules 6 and 8, and the other rules where they meet negations. These need no model.

import prose_lists { Item, Node, Rivals, Vocabulary }
import random
import ./helpers { all_items, sequences, texts, wanted, without_negations }
import ./phrases { Fragment, phrase_of, vocabulary }

const negating: List<Text> = ["no", "without", "with no", "nor", "free from:", "not sure"]

const items: List<Text> =
  Fragment.all.filter(fragment => fragment.is_item).map(fragment => fragment.text)

const links: List<Text> = [",", ",", "and", "or", "or", ", and", ", or", ", nor", ";", "except"]

const any_words: List<Text> = Fragment.all.map(fragment => fragment.text) + negating

fn draw(edit rng: random.Rng, choices: [Text]) -> Text { choices[rng.below(choices.size)] }

// Returns a list with many negations, pairs and brackets, and a few stray words.
fn draw_phrase(edit rng: random.Rng) -> Text {
  var words = List<Text>()
  for at in 0..=rng.below(6) {
    if at > 0 { words.push(draw(edit rng, links)) }
    if rng.below(4) == 0 { words.push(draw(edit rng, ["either", "both", "("])) }
    if rng.below(4) == 0 { words.push(draw(edit rng, items)) }
    if rng.below(2) == 0 { words.push(draw(edit rng, negating)) }
    words.push(draw(edit rng, items))
  }

  for _ in 0..rng.below(4) {
    words.insert(rng.below(words.size + 1), draw(edit rng, any_words))
  }

  closed(words)
}

// Leaves out any bracket that closes nothing, and closes the others.
fn closed(words: [Text]) -> Text {
  var phrase = "", depth = 0
  for word in words {
    if word == ")" and depth == 0 { continue }
    if word == "(" { depth += 1 }
    if word == ")" { depth -= 1 }
    phrase.add("{word} ")
  }

  phrase + ")".repeat(depth)
}

fn rivals(phrase: Str, words: Vocabulary) -> List<Node> {
  match prose_lists.parse(phrase, words, limit: 50) {
    :settled(node) => [node]
    :ambiguous(rivals) => rivals.readings
  }
}

fn negated(node: Node) -> List<Item> {
  own: List<Item> = match node.content {
    :item(_) => []
    :group(group) => group.members.flat_map(negated)
    :none_of(members) => members.flat_map(all_items)
  }

  own + (node.details + node.exceptions).flat_map(negated)
}

fn overlap(first: Item, second: Item) -> Bool {
  first.span.start < second.span.end and second.span.start < first.span.end
}

fn check(phrase: Str, words: Vocabulary, plain: Vocabulary) {
  readings = rivals(phrase, words)
  included = wanted(readings[0])
  for at, reading in readings {
    // Rule 6, as far as the rivals show what a negation may reach.
    for item in negated(reading) {
      expect (phrase, included.filter(other => overlap(item, other))) == (phrase, [])
      expect (phrase, reading.items().has(item)) == (phrase, false)
    }

    // Rule 4.
    expect (phrase, readings[..at].has(reading)) == (phrase, false)

    // Rules 1, 2 and 5.
    found = all_items(reading).map(item => copy phrase[item.span.start..item.span.end])
    for text in items {
      expect (phrase, found.sum(own => own.count(text))) == (phrase, phrase.count(text))
    }

    ruled_out = reading.ruled_out()
    expect ruled_out.map(item => item.span.start).is_sorted()
    expect not wanted(reading).any(item => ruled_out.has(item))
  }

  // Rule 8, which goes for negating words that are all text too.
  if negated(readings[0]).is_empty() {
    expect (phrase, readings) == (phrase, rivals(phrase, plain))
  }
}

fn plain_vocabulary() -> Vocabulary { without_negations([Fragment.known_name.text]) }

test "lists with negations keep the rules" (seed: u64) {
  (words, plain) = (vocabulary(), plain_vocabulary())
  var rng = random.new(seed)
  for _ in 0..50 { check(draw_phrase(edit rng), words, plain) }
}

test "so does every phrase of up to five words and marks" {
  set_time_limit(120s)
  (words, plain) = (vocabulary(), plain_vocabulary())
  few: List<Text> = ["red", "no", "without", "nor", ",", "or", "either", "except", "etc.", "(", ")"]
  first = each(few)
  for rest in sequences(few, up_to: 4) { check(closed([first] + rest), words, plain) }
}

// What a negation must reach is A and B.
const must_reach: List<Text> = [
  "no A, x or B",
  "neither A, x nor B",
  "x without A or B",
  "x without A, y nor B",
  "x (no A or B)",
  "x without both A and B",
  "no A- and B-x",
  "either x without A or B or y",
  "free from: A; x, no y and B",
]

test "whatever surrounds a negation, no reading includes what it must reach" (seed: u64) {
  words = vocabulary()
  var rng = random.new(seed)
  for negation in must_reach {
    phrase = "{draw_phrase(edit rng)} x; {negation}, x; {draw_phrase(edit rng)}"
    for reading in rivals(phrase, words) {
      included = wanted(reading).filter(item => item.text.has('A') or item.text.has('B'))
      expect (phrase, included) == (phrase, [])
    }
  }
}

// Returns what may follow a word for "except", with any other exceptions inside it. Each of its
// items has an E.
fn draw_excepted(edit rng: random.Rng) -> Text {
  forms: List<Text> = [
    "E",
    "E-",
    "E without E",
    "E (E, no E)",
    "both E and no E",
    "either E, no E or E",
  ]
  var text = draw(edit rng, forms + ["no E"])
  for _ in 0..rng.below(4) {
    text.add(draw(edit rng, [", ", " and ", " or ", " or no ", ", or no ", " other than no "]))
    text.add(draw(edit rng, forms[..4]))
  }

  text
}

// Each of these begins with a negation, which must reach A and B.
const resuming: List<Text> = [
  "no A, x or B",
  "neither A, x nor B",
  "without both A and B",
  "not A- and B-x",
  "(no A or B)",
  "either no A or no B",
  "free from: A; x, no y and B",
  "no A except y, no B",
]

// What comes before the exception, and whether that makes it an exception to something negated.
const subjects: List<(Text, Bool)> = [
  ("x", false),
  ("", false),
  ("no x", true),
  ("x without y", true),
]

test "whatever an exception holds, it and a negation after it are both kept" (seed: u64) {
  words = vocabulary()
  var rng = random.new(seed)
  for negation in resuming {
    (subject, is_negated) = subjects[rng.below(subjects.size)]
    link = draw(edit rng, [",", " and", ", and"])
    clause = "{subject} except {draw_excepted(edit rng)}{link} {negation}"
    middle = if rng.below(2) == 0 { "{clause}, x" } else { "x (x; {clause})" }

    // The first exception and the negation that ends it stop any "free from:" that was drawn.
    phrase = "{draw_phrase(edit rng)} x except x, no x; {middle}; {draw_phrase(edit rng)}"
    for reading in rivals(phrase, words) {
      expect (phrase, wanted(reading).filter(item => item.text.has('E'))) == (phrase, [])

      ruled_out = texts(reading.ruled_out())
      expect (phrase, ruled_out.count(text => text.get(0) is some('A' | 'B'))) == (phrase, 2)
      expect (phrase, ruled_out.sum(text => text.count("E")))
        == (phrase, if is_negated { 0 } else { phrase.count("E") })
    }
  }
}

// What comes before a drawn list that ends with "anything but", and what comes after it.
const surroundings: List<(Text, Text)> = [
  ("", ""),
  ("no x, ", ""),
  ("x (x; ", ") or x"),
  ("no x; (etc.; ", ")"),
  ("no x except: ", ""),
  ("no x except y (y; ", ")"),
  ("(no x) without y except (y; ", ")"),
]

// Whether an item with a P is in an exception of a none-of group.
fn allows_p(node: Node) -> Bool {
  is_own = node.content is :none_of(_)
    and node.exceptions.flat_map(all_items).any(item => item.text.has('P'))
  is_own
    or (node.content is :group(group) and group.members.any(allows_p))
    or node.details.any(allows_p)
}

fn check_p_is_ruled_out(phrase: Str, words: Vocabulary) {
  for reading in rivals(phrase, words) {
    count = reading.ruled_out().sum(item => item.text.count("P"))
    expect (phrase, count, allows_p(reading)) == (phrase, phrase.count("P"), false)
  }
}

test "whatever comes before anything but, what it excepts is ruled out" (seed: u64) {
  words = vocabulary()
  var rng = random.new(seed)
  for (start, end) in surroundings {
    word = draw(edit rng, [", anything but", "; everything but", ", all but:"])
    excepted = draw(edit rng, ["P", "P, P or P", "P (P, P)", "P other than P", "(P, all but P)"])
    rest = draw(edit rng, ["", ", no x", " and no x except y", "; {draw_phrase(edit rng)}"])
    for before in [draw_phrase(edit rng), "no x", "(no x)", "no x except y", "x without y"] {
      check_p_is_ruled_out("{start}{before}{word} {excepted}{rest}{end}", words)
    }
  }
}

test "so is any exception that comes before a negation" (seed: u64) {
  words = vocabulary()
  var rng = random.new(seed)
  before: List<Text> = ["except P;", "except P,", "(except P),", "(except P) without y,"]
  for start in before {
    check_p_is_ruled_out("{start} no x {draw_phrase(edit rng)}", words)
  }
}

test "everything after except: reads as it does with no negating words" (seed: u64) {
  (words, plain) = (vocabulary(), plain_vocabulary())
  var rng = random.new(seed)
  for _ in 0..10 {
    phrase = "x except: {draw_phrase(edit rng)}"
    expect (phrase, rivals(phrase, words)) == (phrase, rivals(phrase, plain))
  }
}
