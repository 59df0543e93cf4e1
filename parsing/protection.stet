// Marks the parts of a phrase that are never split: known names, quoted passages, commas within
// numbers, and compounds such as "out-of" and "twenty-five".

import unicode
import ./errors { ParseError }
import ./lines
import ./pieces { Piece }
import ./quotes
import ./tree { Span }
import ./vocabulary { Vocabulary }

// Says for each byte of the phrase whether it's protected. Parts that overlap are all protected,
// since choosing between two names would split the other.
pub fn find(phrase: Str, all: [Piece], vocabulary: Vocabulary) -> List<Bool> {
  claim if succeeds { result.size == phrase.size }
  claim if succeeds {
    every piece in all {
      if is_in_number(phrase, piece) { is_covered(result, piece.span) }
    }
  }

  claim if succeeds {
    every passage in passages(phrase, all, vocabulary) { is_covered(result, passage) }
  }

  claim if succeeds {
    every at in 0..all.size {
      if name_at(all, at, vocabulary) is some(name) { is_covered(result, name) }
    }
  }

  claim if succeeds and pieces.are_in_order(all) {
    every part: Span {
      if is_found(phrase, all, vocabulary, part) {
        is_covered(result, part) and pieces.is_aligned(all, part)
      }
    }
  }

  var is_protected = find_names(phrase, all, vocabulary)
  quoted = quotes.find(phrase, all, is_protected)
  for at, piece in all {
    if compound_at(phrase, all, at, vocabulary) is some(span) { cover(edit is_protected, span) }
    if is_in_number(phrase, piece) { cover(edit is_protected, piece.span) }
  }

  for index, passage in quoted.passages {
    invariant every done in quoted.passages[..index] { is_covered(is_protected, done) }

    cover(edit is_protected, passage)
  }

  // A shorter name is covered by the longest one that begins at the same piece.
  prove every part: Span {
    if pieces.are_in_order(all) and is_name(all, vocabulary, part) {
      is_covered(is_protected, part)
    }
  }

  if quoted.unclosed.filter(at => not is_protected[at]).min() is some(at) {
    fail ParseError.unclosed_quote(at)
  }

  is_protected
}

// Says for each byte of the phrase whether it's in a known name.
fn find_names(phrase: Str, all: [Piece], vocabulary: Vocabulary) -> List<Bool> {
  claim result.size == phrase.size
  claim every at in 0..all.size {
    if name_at(all, at, vocabulary) is some(name) { is_covered(result, name) }
  }

  var is_named = List.filled(phrase.size, false)
  for at in 0..all.size {
    invariant every done in 0..at {
      if name_at(all, done, vocabulary) is some(name) { is_covered(is_named, name) }
    }

    if name_at(all, at, vocabulary) is some(name) { cover(edit is_named, name) }
  }

  is_named
}

spec fn passages(phrase: Str, all: [Piece], vocabulary: Vocabulary) -> List<Span> {
  quotes.find(phrase, all, find_names(phrase, all, vocabulary)).passages
}

// Whether `part` is a known name, a quoted passage or a comma within a number.
pub spec fn is_found(phrase: Str, all: [Piece], vocabulary: Vocabulary, part: Span) -> Bool {
  is_passage = passages(phrase, all, vocabulary).has(part)
  is_comma = any piece in all { piece.span == part and is_in_number(phrase, piece) }
  part.start < part.end and (is_name(all, vocabulary, part) or is_passage or is_comma)
}

spec fn is_name(all: [Piece], vocabulary: Vocabulary, part: Span) -> Bool {
  any first in 0..all.size {
    any last in first..all.size {
      vocabulary.names.has(all[first..], last + 1 - first)
        and part.start == all[first].span.start
        and part.end == all[last].span.end
    }
  }
}

// Whether `part` is a comma with one of 0 to 9 on each side. This goes by the bytes alone.
pub spec fn is_between_digits(phrase: Str, part: Span) -> Bool {
  0 < part.start < phrase.size - 1
    and part.end == part.start + 1
    and phrase[part.start] == ','
    and phrase[part.start - 1] is '0'..='9'
    and phrase[part.end] is '0'..='9'
}

pub spec fn is_covered(is_protected: [Bool], span: Span) -> Bool {
  every at in span.start..span.end { at < is_protected.size and is_protected[at] }
}

fn cover(edit is_protected: List<Bool>, span: Span) {
  // It protects exactly this span, and never takes protection away.
  claim is_protected.size == old is_protected.size
  claim every at, was_protected in old is_protected {
    is_protected[at] == (was_protected or span.start <= at < span.end)
  }

  for at in span.start..span.end { is_protected[at] = true }
}

// Returns the longest known name that begins at this piece.
fn name_at(all: [Piece], at: Size, vocabulary: Vocabulary) -> Span? {
  claim if pieces.are_in_order(all) {
    every last in at..all.size {
      if vocabulary.names.has(all[at..], last + 1 - at) {
        result is some(name) and name.start == all[at].span.start and all[last].span.end <= name.end
      }
    }
  }

  name = try vocabulary.names.matches(all[at..]).last()
  Span { start: all[at].span.start, end: all[at + name.size - 1].span.end }
}

// Each compound has a hyphen after its first word. One that crosses lines doesn't count, since its
// hyphen may be a bullet.
fn compound_at(phrase: Str, all: [Piece], at: Size, vocabulary: Vocabulary) -> Span? {
  if all.get(at + 1)?.key != "-" { return none }
  compound = try vocabulary.compounds.matches(all[at..]).last()
  span = Span { start: all[at].span.start, end: all[at + compound.size - 1].span.end }
  if lines.find_break(phrase, span) is none { span } else { none }
}

fn is_in_number(phrase: Str, piece: Piece) -> Bool {
  claim if piece.key == "," and is_between_digits(phrase, piece.span) { result }

  piece.key == ","
    and pieces.char_before(phrase, piece.span.start) is some(before)
    and unicode.is_digit(before)
    and pieces.char_at(phrase, piece.span.end) is some(after)
    and unicode.is_digit(after)
}
