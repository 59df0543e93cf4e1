// Marks the parts of a phrase that are never split: known names, quoted passages, and commas within
// numbers.

import unicode
import ./errors { ParseError }
import ./pieces { Piece }
import ./quotes
import ./tree { Span }
import ./vocabulary { Vocabulary }

// Says for each byte of the phrase whether it's protected. Parts that overlap are all protected,
// since choosing between two names would split the other.
pub fn find(phrase: Str, all: [Piece], vocabulary: Vocabulary) -> List<Bool> {
  var is_protected = List.filled(phrase.size, false)
  for at, piece in all {
    if vocabulary.names.matches(all[at..]).last() is some(name) {
      cover(edit is_protected, Span {
        start: piece.span.start,
        end: all[at + name.size - 1].span.end,
      })
    }

    if piece.key == "," and is_between_digits(phrase, piece.span) {
      cover(edit is_protected, piece.span)
    }
  }

  quoted = quotes.find(phrase)
  for passage in quoted.passages { cover(edit is_protected, passage) }
  if quoted.unclosed.filter(at => not is_protected[at]).min() is some(at) {
    fail ParseError.unclosed_quote(at)
  }

  is_protected
}

fn cover(edit is_protected: List<Bool>, span: Span) {
  for at in span.start..span.end { is_protected[at] = true }
}

fn is_between_digits(phrase: Str, span: Span) -> Bool {
  pieces.char_before(phrase, span.start) is some(before)
    and unicode.is_digit(before)
    and pieces.char_at(phrase, span.end) is some(after)
    and unicode.is_digit(after)
}
