// Tries the rules for lines on generated phrases.

import prose_lists { Span, Vocabulary }
import random
import ./helpers { all_items, nodes, pick, readings, sequences }
import ./phrases { Fragment, add_strays, phrase_of, plain_list, vocabulary }

const breaks: List<Text> = ["\n", "\r", "\r\n", "\n\n", " \r\n\t\r\n"]
const bullets: List<Text> = ["- ", "* ", "• ", "-\t", "  •  ", "\t* "]

// Several of these would make a joining word or a compound with another, if they were on one line.
const plain_items: List<Text> = [
  "red", "thé vert", "twenty", "five", "out", "of", "free", "from", "as", "well as", "-5", "pre-",
  "-run", "1. tea", "1,000", "U.S.", "a - b", "\"x, y\"", "kids' toys", "*",
]

test "plain items on lines are those items, with any bullets and line breaks" {
  words = Vocabulary.english()
  var rng = random.new(1)
  for items in sequences(plain_items, up_to: 3) {
    if items.size < 2 { continue }
    for has_bullets in [false, true] {
      var phrase = "", spans = List<Span>()
      for item in items {
        if has_bullets { phrase.add(pick(bullets, edit rng)) }
        spans.push(Span { start: phrase.size, end: phrase.size + item.size })
        phrase.add(item)

        // With a space after it, this item would be a bullet.
        phrase.add(if item == "*" { "\n" } else { pick(breaks, edit rng) })
      }

      found = nodes(phrase, words)
      expect (phrase, found.map(node => "{node}")) == (phrase, ["all({items.join(" | ")})"])
      expect found[0].items().map(item => item.span) == spans
    }
  }
}

const line_starts: List<Text> = ["", "", "", "and ", "or ", "no ", "tea without ", "anything but "]

// A line has stray words, but it's finished, since it ends in an item, a bracket or "etc.".
fn finished_line(edit rng: random.Rng) -> Text {
  var fragments = plain_list(edit rng)
  add_strays(edit fragments, rng.below(3), edit rng)
  fragments.push(if rng.below(5) == 0 { :etc } else { :plain })
  pick(line_starts, edit rng) + phrase_of(fragments).text.trim()
}

// An exception or a negation goes on to a line that begins with a conjunction.
fn may_go_on(line: Str, next: Str) -> Bool {
  (next.starts_with("and ") or next.starts_with("or "))
    and ["no ", "without", "anything but", "except"].any(word => line.contains(word))
}

test "finished lines are read as they are with semicolons between them" {
  set_time_limit(120s)
  words = vocabulary()
  var rng = random.new(2)
  for _ in 0..1500 {
    lines = List.filled_by(2 + rng.below(3), _ => finished_line(edit rng))
    var phrase = ""
    for at, line in lines {
      if rng.below(2) == 0 { phrase.add(pick(bullets, edit rng)) }
      stop = if lines.get(at + 1) is some(next) and may_go_on(line, next) {
        ";"
      } else if line.ends_with("red") and rng.below(2) == 0 {
        "."
      } else {
        ""
      }

      phrase.add(line + stop + pick(breaks, edit rng))
    }

    expect (phrase, readings(phrase, words, limit: 21))
      == (phrase, readings(lines.join("; "), words, limit: 21))
  }
}

// Each of these begins and ends with an item.
const whole_lines: List<Text> = [
  "a", "a, b", "a and b", "a or b", "a, OR", "either a", "(a; b)", "a (no b)", "a (except b)",
  "pre-", "a, NOR",
]

const conjunctions: List<Text> = [" or", " and", ", or", "; and", " &", " And/or", ", as well as"]

test "a conjunction between items is read the same wherever the break beside it is" {
  set_time_limit(120s)
  words = vocabulary()
  var rng = random.new(5)
  for _ in 0..3000 {
    var phrase = pick(whole_lines, edit rng)
    var expected = copy phrase
    for _ in 0..=rng.below(3) {
      (link, line) = (pick(conjunctions, edit rng), pick(whole_lines, edit rng))
      (mark, word) = (link[..link.bytes.find_or_end(' ')], link.trim_chars(ascii_set(",; ")))
      gap = pick(breaks, edit rng) + pick(bullets + [""], edit rng)
      phrase.add("{mark}{pick([" ", gap], edit rng)}{word}{gap}{line}")
      expected.add("{mark}\n{word} {line}")
    }

    expect (phrase, readings(phrase, words, limit: 21))
      == (phrase, readings(expected, words, limit: 21))
  }
}

const ruling_words: List<Text> = [
  "except", "except:", "but not", "anything but", "without", "free from:", "no:", "but never",
  "except x and", "other than x or", "no x or", "neither x nor", "without x, or",
]

test "what an unfinished line rules out is never included, whatever comes before it" {
  set_time_limit(120s)
  words = vocabulary()
  var rng = random.new(3)
  for _ in 0..1500 {
    before = finished_line(edit rng) + pick(["\n", "; ", "\n- "], edit rng)
    gap = pick(breaks, edit rng) + pick(bullets + [""], edit rng)
    phrase = "{before}{pick(ruling_words, edit rng)}{gap}nuts\ntea"
    for reading in nodes(phrase, words) {
      expect (phrase, reading.items().any(item => item.text.contains("nuts"))) == (phrase, false)
    }
  }
}

// Each "x" and "7" has to be in one item.
test "odd lines are read or refused, and lose nothing" {
  set_time_limit(120s)
  parts: List<Text> = [
    "x", "7", "\n", "\n", "\r", " ", "- ", "-", "• ", "*", ".", ",", ";", ":", "(", ")", "\"", "'",
    " or", " and ", " except", " no", " no:", " without", " nor ", " either ", " etc", " all but",
  ]
  words = Vocabulary.english(["- 7", "x.", "7 x"])
  var rng = random.new(4)
  for _ in 0..30_000 {
    phrase = List.filled_by(rng.below(14), _ => pick(parts, edit rng)).join("")
    for reading in nodes(phrase, words) catch _ { continue } {
      spans = all_items(reading).map(item => item.span)
      for at, byte in phrase.bytes {
        if byte == '7' or (byte == 'x' and not phrase.bytes[at..].starts_with("xcept")) {
          expect (phrase, spans.count(span => span.start <= at < span.end)) == (phrase, 1)
        }
      }
    }
  }
}
