// What the other tests share. phrases.tests has the helpers that make phrases.

import prose_lists { Item, Limit, Node, Vocabulary }
import random

// Returns a phrase's one reading, or its rivals.
pub fn nodes(
  phrase: Str,
  vocabulary: Vocabulary = Vocabulary.english(),
  limit: Limit = 1000,
) -> List<Node> {
  match prose_lists.parse(phrase, vocabulary, limit) {
    :settled(node) => [node]
    :ambiguous(rivals) => rivals.readings
  }
}

// Returns them as they're printed.
pub fn readings(
  phrase: Str,
  vocabulary: Vocabulary = Vocabulary.english(),
  limit: Limit = 1000,
) -> List<Text> {
  nodes(phrase, vocabulary, limit).map(node => "{node}")
}

// Returns the reading of a phrase that should have only one.
pub fn settled(phrase: Str, vocabulary: Vocabulary = Vocabulary.english()) -> Text {
  readings(phrase, vocabulary).join(" <or> ")
}

// Returns what the first reading rules out.
pub fn ruled_out(phrase: Str) -> List<Text> { texts(nodes(phrase)[0].ruled_out()) }

// Returns what the first reading includes, and what it rules out.
pub fn lists(phrase: Str) -> (List<Text>, List<Text>) {
  (texts(nodes(phrase)[0].items()), ruled_out(phrase))
}

// The English table as it would be with no words for negations.
pub fn without_negations(names: [Text] = []) -> Vocabulary {
  words = prose_lists.english_words.filter(
    word => word.role is not :negates | :negates_after_item | :joins_negated | :set_phrase
  )
  Vocabulary.new(words, names, prose_lists.english_prefixes)
}

pub fn texts(items: [Item]) -> List<Text> { items.map(item => item.text) }

// The items that are in no none-of group or exception, counting those in details.
pub fn wanted(node: Node) -> List<Item> {
  match node.content {
    :item(item) => [item] + node.details.flat_map(wanted)
    :group(group) => (group.members + node.details).flat_map(wanted)
    :none_of(_) => []
  }
}

// Includes the items in details and exceptions, and checks the shape of the tree on the way.
pub fn all_items(node: Node) -> List<Item> {
  own: List<Item> = match node.content {
    :item(item) => [item]
    :group(group) => {
      // A group of one only holds the exceptions that a none-of group can't.
      if group.members is [only] {
        expect only.content is :none_of(_) and not node.exceptions.is_empty()
        expect group.kind == :all_of and not group.is_stated
      }

      expect not group.members.any(member => member.is_empty())
      group.members.flat_map(all_items)
    }
    :none_of(members) => {
      expect not members.is_empty() and members.all(member => member.content is :item(_))
      members.flat_map(all_items)
    }
  }

  own + (node.details + node.exceptions).flat_map(all_items)
}

// Returns every list of these choices that has at most `up_to` items, shortest first.
pub fn sequences<T: Owned + Copy>(choices: [T], up_to: Int) -> List<List<T>> {
  var found: List<List<T>> = [[]]
  var at = 0
  while found[at].size < up_to {
    for choice in choices { found.push(found[at] + [choice]) }
    at += 1
  }

  found
}

pub fn pick(choices: [Text], edit rng: random.Rng) -> Text { choices[rng.below(choices.size)] }
