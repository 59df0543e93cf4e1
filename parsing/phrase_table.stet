// Looks up phrases of one or more words, whatever their case and spacing. It's a trie of pieces.

import ./pieces { Piece }

type Branch<Value: Plain> { next: Map<Text, Size>, value: Value? }

pub type PhraseTable<Value: Plain> { branches: List<Branch<Value>> }

// A phrase that was found, and how many pieces it has.
pub data Match<Value: Plain> { value: Value, size: Size }

pub fn PhraseTable.new() -> PhraseTable<Value> {
  PhraseTable { branches: [Branch { next: Map(), value: none }] }
}

// Adds a phrase, and returns the value that it had before.
pub fn PhraseTable.put(edit self, phrase: [Piece], value: Value) -> Value? {
  var at = 0
  for piece in phrase {
    unused = @branches.size
    at = @branches[at].next.get_or_insert(piece.key, unused)
    if at == unused { @branches.push(Branch { next: Map(), value: none }) }
  }

  replace(edit @branches[at].value, value)
}

// Returns the phrases that `text` begins with, shortest first.
pub fn PhraseTable.matches(self, text: [Piece]) -> List<Match<Value>> {
  claim every found in result { 1 <= found.size <= text.size }

  var found = List<Match<Value>>(), at = 0
  for index, piece in text {
    at = @branches[at].next.get(piece.key) else break
    if @branches[at].value is some(value) { found.push(Match { value, size: index + 1 }) }
  }

  found
}
