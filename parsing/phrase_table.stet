// Looks up phrases of one or more words, whatever their case and spacing. It's a trie of pieces.

import ./pieces { Piece }

type Branch<Value: Plain> { next: Map<Text, Size>, value: Value? }

pub type PhraseTable<Value: Plain> { branches: List<Branch<Value>> }

// A phrase that was found, and how many pieces it has. No other phrase in its table has this `id`.
pub data Match<Value: Plain> { value: Value, size: Size, id: Size }

// Whether the first `size` pieces of `text` are one of the phrases.
pub spec fn PhraseTable.has(self, text: [Piece], size: Int) -> Bool {
  @branch_after(text, size) is some(at)
    and @branches.get(at) is some(branch)
    and branch.value is not none
}

spec fn PhraseTable.branch_after(self, text: [Piece], size: Int) -> Size? {
  if size <= 0 { return 0 }
  branch = try @branches.get(try @branch_after(text, size - 1))
  branch.next.get((try text.get(size - 1)).key)
}

pub fn PhraseTable.new() -> PhraseTable<Value> {
  PhraseTable { branches: [Branch { next: Map(), value: none }] }
}

// Adds a phrase, and returns the value that it had before.
pub fn PhraseTable.put(edit self, phrase: [Piece], value: Value) -> Value? {
  // It has the phrase however that's typed, and still has all the others.
  claim every text: [Piece] {
    if pieces.begins_with(text, phrase) { @has(text, phrase.size) }
  }

  claim every text: [Piece] {
    every size: Size {
      if (old self).has(text, size) { @has(text, size) }
    }
  }

  var at = 0
  for index, piece in phrase {
    invariant @grew_from(old self)
    invariant every text: [Piece] {
      if pieces.begins_with(text, phrase) { @branch_after(text, index) == at }
    }

    spec earlier = self
    unused = @branches.size
    at = @branches[at].next.get_or_insert(piece.key, unused)
    if at == unused { @branches.push(Branch { next: Map(), value: none }) }
    prove every text: [Piece] {
      earlier.branch_after(text, index) is none
        or @branch_after(text, index) == earlier.branch_after(text, index)
    } by {
      paths_stay(earlier, self, text, index)
    }
  }

  before = replace(edit @branches[at].value, value)

  prove every text: [Piece] {
    every size: Size {
      if (old self).has(text, size) { @has(text, size) }
    }
  } by {
    paths_stay(old self, self, text, size)
  }

  before
}

// Whether every link and every phrase of an earlier table is still there.
spec fn PhraseTable.grew_from(self, earlier: PhraseTable<Value>) -> Bool {
  earlier.branches.size <= @branches.size and every at, branch in earlier.branches {
    (branch.value is none or @branches[at].value is not none)
      and every key, next in branch.next { @branches[at].next.get(key) == next }
  }
}

// Adding to a table doesn't change where a text leads.
proof fn paths_stay<Value: Plain>(
  earlier: PhraseTable<Value>,
  later: PhraseTable<Value>,
  text: [Piece],
  size: Int,
) {
  require later.grew_from(earlier)
  claim earlier.branch_after(text, size) is none
    or later.branch_after(text, size) == earlier.branch_after(text, size)

  if size > 0 { paths_stay(earlier, later, text, size - 1) }
}

// Once a text leads nowhere, more of it leads nowhere too.
proof fn paths_end<Value: Plain>(phrases: PhraseTable<Value>, text: [Piece], end: Int, size: Int) {
  require phrases.branch_after(text, end) is none
  claim if size >= end { phrases.branch_after(text, size) is none }

  if size > end { paths_end(phrases, text, end, size - 1) }
}

// Returns the phrases that `text` begins with, shortest first.
pub fn PhraseTable.matches(self, text: [Piece]) -> List<Match<Value>> {
  claim every found in result { 1 <= found.size <= text.size }
  claim every size in 1..=text.size {
    if @has(text, size) { result.last() is some(longest) and size <= longest.size }
  }

  var found = List<Match<Value>>(), at = 0
  for index, piece in text {
    invariant @branch_after(text, index) == at
    invariant every size in 1..=index {
      if @has(text, size) { found.last() is some(longest) and size <= longest.size }
    }

    at = @branches[at].next.get(piece.key) else {
      prove every size in index + 1..=text.size { not @has(text, size) } by {
        paths_end(self, text, index + 1, size)
      }

      break
    }

    if @branches[at].value is some(value) { found.push(Match { value, size: index + 1, id: at }) }
  }

  found
}
