// Tries the rules in NOTES.md on phrases that are made of fragments in any order.

import prose_lists { Item, Vocabulary }
import random
import ./helpers { all_items, nodes, readings }
import ./phrases { Fragment, add_strays, phrase_of, plain_list, vocabulary }

fn text_from_spans(phrase: Str, item: Item) -> Text {
  own = phrase[item.span.start..item.span.end]
  shared = item.shared else return own
  borrowed = phrase[shared.start..shared.end]
  if shared.start < item.span.start { borrowed + own } else { own.trim_suffix("-") + borrowed }
}

fn check_rules(fragments: [Fragment], words: Vocabulary) {
  phrase = phrase_of(fragments)
  if phrase.deepest > prose_lists.max_nesting {
    expect prose_lists.parse(phrase.text, words, limit: 20) fails :too_deep(_)
    return
  }

  rivals = nodes(phrase.text, words, limit: 20)
  items = all_items(rivals[0]).sorted_by(item => item.span.start)
  for at, item in items {
    expect item.text == text_from_spans(phrase.text, item)
    expect at == 0 or items[at - 1].span.end <= item.span.start
  }

  for span in phrase.whole {
    expect items.any(item => item.span.start <= span.start and span.end <= item.span.end)
  }

  // Rivals differ, but only in their grouping, and only if conjunctions are mixed.
  for at, reading in rivals {
    expect not rivals[..at].has(reading)
    expect all_items(reading).sorted_by(item => item.span.start) == items
    expect reading.items() == rivals[0].items()
  }

  is_mixed = fragments.has(:and_word) and (fragments.has(:or_word) or fragments.has(:or_similar))
  expect rivals.size == 1 or is_mixed
}

test "any fragments" (fragments: List<Fragment>) { check_rules(fragments, vocabulary()) }

test "every phrase of up to three fragments" {
  words = vocabulary()
  for first in Fragment.all {
    for second in Fragment.all {
      for third in Fragment.all { check_rules([first, second, third], words) }
    }
  }
}

test "lists with a few stray fragments" {
  set_time_limit(120s)
  words = vocabulary()
  var rng = random.new(1)
  for _ in 0..5000 {
    var fragments = plain_list(edit rng) + [Fragment.or_word] + plain_list(edit rng)
    add_strays(edit fragments, rng.below(5), edit rng)
    check_rules(fragments, words)
  }
}

test "nothing on one side of a semicolon changes how the other side is grouped" {
  words = vocabulary()
  var rng = random.new(2)
  for _ in 0..500 {
    left = phrase_of(plain_list(edit rng)).text
    right = phrase_of(plain_list(edit rng)).text
    rights = readings(right, words, limit: 10_000)
    expected = readings(left, words, limit: 10_000)
      .flat_map(first => rights.map(second => "all({first} | {second})"))
    expect readings("{left}; {right}", words, limit: 10_000) == expected
  }
}

test "a list that follows except is left out whole" {
  words = vocabulary()
  var rng = random.new(3)
  for _ in 0..500 {
    excepted = phrase_of(plain_list(edit rng)).text
    expect readings("a or b except {excepted}", words, limit: 10_000)
      == readings(excepted, words, limit: 10_000).map(list => "one(a | b) except({list})")
  }
}

test "any text is read or refused, and spans stay inside it" (text: Text, name: Text) {
  rivals = nodes(text, Vocabulary.english([name]), limit: 3) catch _ { return }
  for reading in rivals {
    for item in all_items(reading) {
      expect text.slice(item.span.start, item.span.end) is not none
    }
  }
}

test "odd characters in any order are read or refused" {
  characters = "aé1s -\u{2011}.…,;:()[\"'’“”&".char_list()
  words = Vocabulary.english(["a,", "(s", "-1"])
  var rng = random.new(4)
  for _ in 0..20_000 {
    var text = ""
    for _ in 0..rng.below(12) { text.push_char(characters[rng.below(characters.size)]) }
    rivals = nodes(text, words, limit: 3) catch _ { continue }
    spans = all_items(rivals[0]).map(item => item.span)
    for at, byte in text.bytes {
      if byte.is_letter() or byte.is_digit() {
        expect spans.count(span => span.start <= at < span.end) == 1
      }
    }
  }
}
