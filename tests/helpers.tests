import prose_lists { Node, Vocabulary }

pub fn nodes(phrase: Str, vocabulary: Vocabulary = Vocabulary.english()) -> List<Node> {
  match prose_lists.parse(phrase, vocabulary, limit: 1000) {
    :settled(node) => [node]
    :ambiguous(rivals) => rivals.readings
  }
}

pub fn readings(phrase: Str, vocabulary: Vocabulary = Vocabulary.english()) -> List<Text> {
  nodes(phrase, vocabulary).map(node => "{node}")
}

// Returns the reading of a phrase that should have only one.
pub fn settled(phrase: Str, vocabulary: Vocabulary = Vocabulary.english()) -> Text {
  readings(phrase, vocabulary).join(" <or> ")
}
