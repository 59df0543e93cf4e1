// Makes phrases out of fragments, for other tests to use.

import prose_lists { Span, Vocabulary }
import random

// A fragment that `is_item` has to end up whole in exactly one item.
pub table Fragment | text: Str             | is_item: Bool {
  plain            | "red"                 | true
  accented         | "thé vert"            | true
  known_name       | "Salt, Oil; and (Co)" | true
  quoted           | "\"x, y; or z)\""     | true
  number           | "1,250,000"           | true
  hanging          | "pre-"                | true
  donor            | "post-sale"           | true
  closed_donor     | "postwar"             | true
  leading          | "-run"                | true
  comma            | ","                   | false
  semicolon        | ";"                   | false
  and_word         | "and"                 | false
  or_word          | "or"                  | false
  either           | "either"              | false
  both             | "both"                | false
  except_word      | "except"              | false
  etc              | "etc."                | false
  or_similar       | "or similar"          | false
  open             | "("                   | false
  close            | ")"                   | false
}

pub fn vocabulary() -> Vocabulary { Vocabulary.english([Fragment.known_name.text]) }

// `whole` has the places of the fragments that are items.
pub data Phrase { text: Text = "", whole: List<Span> = [], deepest: Int = 0 }

pub fn phrase_of(fragments: [Fragment]) -> Phrase {
  var phrase = Phrase {}, depth = 0
  for fragment in fragments {
    start = phrase.text.size
    if fragment.is_item {
      phrase.whole.push(Span { start, end: start + fragment.text.size })
    }

    phrase.text.add("{fragment.text} ")
    if fragment == :open { depth += 1 }
    if fragment == :close and depth > 0 { depth -= 1 }
    phrase.deepest = max(phrase.deepest, depth)
  }

  phrase.text.add(")".repeat(depth))
  phrase
}

// Writes words as a phrase with balanced brackets. It leaves out any bracket that closes nothing,
// and any of `only_inside` that's outside all brackets.
pub fn closed(words: [Text], only_inside: [Text] = []) -> Text {
  var phrase = "", depth = 0
  for word in words {
    if depth == 0 and (word == ")" or only_inside.has(word)) { continue }
    if word == "(" { depth += 1 }
    if word == ")" { depth -= 1 }
    phrase.add("{word} ")
  }

  phrase + ")".repeat(depth)
}

// Does the same with fragments.
pub fn text_of(fragments: [Fragment], only_inside: [Text] = []) -> Text {
  closed(fragments.map(fragment => copy fragment.text), only_inside)
}

const item_fragments: List<Fragment> = Fragment.all.filter(fragment => fragment.is_item)

const plain_links: List<List<Fragment>> = [
  [:comma],
  [:and_word],
  [:or_word],
  [:comma, :and_word],
  [:comma, :or_word],
]

// Items with commas and conjunctions between them, which random fragments seldom are.
pub fn plain_list(edit rng: random.Rng) -> List<Fragment> {
  var fragments = List<Fragment>()
  for at in 0..=rng.below(5) {
    if at > 0 { fragments.extend(plain_links[rng.below(plain_links.size)]) }
    if rng.below(4) == 0 {
      fragments.push(if rng.below(2) == 0 { :either } else { :both })
    }

    fragments.push(item_fragments[rng.below(item_fragments.size)])
  }

  fragments
}

pub fn add_strays(edit fragments: List<Fragment>, count: Int, edit rng: random.Rng) {
  for _ in 0..count {
    fragments.insert(rng.below(fragments.size + 1), Fragment.all[rng.below(Fragment.all.size)])
  }
}
