// Splits a list that's written as a phrase, such as "red, black and white", into its items.

pub module

import ./parsing/choices { Choices }
import ./parsing/errors
import ./parsing/pieces
import ./parsing/protection
import ./parsing/reader
import ./parsing/scanner
import ./parsing/tree
import ./parsing/vocabulary as vocabularies

pub type Content = tree.Content
pub type Group = tree.Group
pub type Item = tree.Item
pub type Kind = tree.Kind
pub type Node = tree.Node
pub type Span = tree.Span

pub type ParseError = errors.ParseError

pub const max_nesting = errors.max_nesting

pub type JoiningWord = vocabularies.JoiningWord
pub type Role = vocabularies.Role
pub type Vocabulary = vocabularies.Vocabulary
pub type VocabularyError = vocabularies.VocabularyError

// The English joining words and prefixes, to start your own table from. `Vocabulary.english` also
// knows the compounds "out-of" and "twenty-one" to "ninety-nine". A table that's made from these
// doesn't, so it gives "in-of-state" for "in- or out-of-state" unless you list "out-of" among its
// names.
pub const english_words: List<JoiningWord> = vocabularies.english_words
pub const english_prefixes: List<List<Text>> = vocabularies.english_prefixes

// The most rival readings to return.
pub type Limit = Int where it >= 1

// The first reading is the usual one, in which "and" binds more tightly than "or", and each
// negation reaches as far as it can. `has_more` says that the limit left some out.
pub data Rivals { readings: List<Node>, has_more: Bool }

pub type Parsed = settled(Node) | ambiguous(Rivals)

// Reads a phrase as a list. Each reading that's returned costs one pass over the phrase.
pub fn parse(phrase: Str, vocabulary: Vocabulary, limit: Limit) -> Parsed fails ParseError {
  // Each known name, quoted passage and comma within a number is whole in an item of every reading.
  claim if succeeds {
    every part: Span {
      if protection.is_found(phrase, pieces.split(phrase), vocabulary, part) {
        is_whole(result, part)
      }
    }
  }

  claim if succeeds {
    every part: Span {
      if protection.is_between_digits(phrase, part) { is_whole(result, part) }
    }
  }

  // No reading borrows more than 100 times the size of the phrase.
  claim if succeeds {
    every reading in readings_in(result) { tree.borrowed(reading) <= 100 * phrase.size }
  }

  // The limit is kept, and `has_more` is only set once it has been reached.
  claim if succeeds and result is :ambiguous(rivals) {
    1 <= rivals.readings.size <= limit
      and if rivals.has_more { rivals.readings.size == limit } else { rivals.readings.size >= 2 }
  }

  // No rival is dropped: every reading that's made is returned, and the choices start once and move
  // on once after each. The caller hears that there are no more just when they have run out.
  claim if succeeds { readings_in(result).size == readings_made() }
  claim if succeeds {
    every at, reading in readings_in(result) { reader.read_phrase.calls[at].result == reading }
  }

  claim Choices.new.calls.size <= 1
  claim before reader.read_phrase(_, _) {
    Choices.advance.calls.size == readings_made() and not has_run_out()
  }

  claim before Choices.advance(_) { Choices.advance.calls.size + 1 == readings_made() }
  claim if succeeds {
    has_run_out() != (result is :ambiguous(rivals) and rivals.has_more)
  }

  source = scanner.scan(phrase, vocabulary)
  var choices = Choices.new()
  first = reader.read_phrase(source, edit choices)
  if not choices.advance() { return :settled(first) }

  var rivals = Rivals { readings: [first], has_more: true }
  while rivals.has_more and rivals.readings.size < limit {
    rivals.readings.push(reader.read_phrase(source, edit choices))
    rivals.has_more = choices.advance()
  }

  :ambiguous(rivals)
}

spec fn readings_in(parsed: Parsed) -> [Node] {
  match parsed {
    :settled(node) => [node]
    :ambiguous(rivals) => rivals.readings
  }
}

spec fn is_whole(parsed: Parsed, part: Span) -> Bool {
  every reading in readings_in(parsed) { tree.holders(reading, part) > 0 }
}

spec fn readings_made() -> Int { reader.read_phrase.calls.size }

spec fn has_run_out() -> Bool { Choices.advance returned false }
