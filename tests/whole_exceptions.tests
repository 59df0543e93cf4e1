// Nothing that's listed after "except:", or inside "(except ...)", is ever listed as included.
// These tests know where they wrote such a list, so they need no model.

import prose_lists { Item, Node, Vocabulary }
import random
import ./helpers { nodes, readings, sequences }
import ./phrases { Fragment, add_strays, plain_list, text_of, vocabulary }

// The items that are in no exception, counting those in details.
fn not_excepted(node: Node) -> List<Item> {
  own: List<Item> = match node.content {
    :item(item) => [item]
    :group(group) => group.members.flat_map(not_excepted)
    :none_of(members) => members.flat_map(not_excepted)
  }

  own + node.details.flat_map(not_excepted)
}

// Returns a few clauses, with stray fragments of every kind.
fn draw_list(edit rng: random.Rng) -> List<Fragment> {
  var fragments = plain_list(edit rng).first_items(4) + [Fragment.plain]
  for _ in 0..rng.below(3) {
    fragments.push(if rng.below(3) == 0 { :except_word } else { :semicolon })
    fragments.extend(plain_list(edit rng).first_items(3))
  }

  add_strays(edit fragments, rng.below(4), edit rng)
  fragments
}

// What comes before the excepted list and after it. WORD is a word for "except".
const frames: List<(Text, Text)> = [
  ("x WORD: ", ""),
  ("x, WORD : ", ""),
  ("x; WORD:", ""),
  ("x and WORD: ", ""),
  ("x except y, z WORD: ", ""),
  ("x (y, z WORD: ", "), w"),
  ("x (or y WORD: ", "); w"),
  ("x (WORD ", "); w"),
  ("x, [WORD ", "] or w"),
  ("x (y, (, WORD ", "); z)"),
]

fn check(start: Str, list: Str, end: Str, words: Vocabulary) {
  phrase = start + list + end
  for reading in nodes(phrase, words, limit: 5) {
    included = not_excepted(reading)
      .filter(item => item.span.end > start.size and item.span.start < start.size + list.size)
    expect (phrase, included) == (phrase, [])
  }
}

test "whatever a list holds or follows, none of it is included" (seed: u64) {
  words = vocabulary()
  excepts = prose_lists.english_words.filter(word => word.role is :excepts | :excepts_from_all)
  var rng = random.new(seed)
  for (start, end) in frames {
    word = excepts[rng.below(excepts.size)].text
    before = text_of(draw_list(edit rng))
    check(before + start.replace("WORD", word), text_of(draw_list(edit rng)), end, words)
  }
}

test "nor is it whatever the list begins with" {
  words = vocabulary()
  (start, end) = each(("x except: ", ""), ("x (except ", "), y"))
  for fragments in sequences(Fragment.all, up_to: 3) {
    check(start, "{text_of(fragments)} a; b", end, words)
  }
}

test "the list is grouped just as it would be alone" (seed: u64) {
  words = vocabulary()
  var rng = random.new(seed)
  for _ in 0..10 {
    list = text_of(draw_list(edit rng).filter(fragment => fragment != :except_word))
    expected = readings(list, words).map(reading => "x except({reading})")
    expect (list, readings("x except: {list}", words)) == (list, expected)
    expect (list, readings("x (except {list})", words)) == (list, expected)
  }
}
