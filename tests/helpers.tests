import prose_lists { Node, Vocabulary }

pub fn nodes(phrase: Str, vocabulary: Vocabulary = Vocabulary.english()) -> List<Node> {
  match prose_lists.parse(phrase, vocabulary, limit: 1000) {
    :settled(node) => [node]
    :ambiguous(rivals) => rivals.readings
  }
}

pub fn readings(phrase: Str, vocabulary: Vocabulary = Vocabulary.english()) -> List<Text> {
  nodes(phrase, vocabulary).map(node => "{node}")
}

// Returns the reading of a phrase that should have only one.
pub fn settled(phrase: Str, vocabulary: Vocabulary = Vocabulary.english()) -> Text {
  readings(phrase, vocabulary).join(" <or> ")
}

// Returns every list of these choices that has at most `up_to` items, shortest first.
pub fn sequences<T: Plain>(choices: [T], up_to: Int) -> List<List<T>> {
  var found: List<List<T>> = [[]]
  var at = 0
  while found[at].size < up_to {
    for choice in choices { found.push(found[at] + [choice]) }
    at += 1
  }

  found
}
