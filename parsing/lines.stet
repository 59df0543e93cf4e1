// Finds a phrase's line breaks, and drops its bullets. breaks.stet decides which breaks divide.

import ./pieces { Piece, line_break }
import ./protection { is_covered }
import ./tree { Span }

const break_bytes = ascii_set("\n\r")

// Adds a piece for each line break that's between two others, and drops each bullet. It leaves
// protected text as it is.
pub fn mark(take all: List<Piece>, phrase: Str, is_protected: [Bool]) -> List<Piece> {
  claim if pieces.are_in_order(old all) { pieces.are_in_order(result) }

  // Protected text still begins and ends at pieces.
  claim every part: Span {
    is_whole = part.start < part.end and is_covered(is_protected, part)
    if pieces.are_in_order(old all) and is_whole and pieces.is_aligned(old all, part) {
      pieces.is_aligned(result, part)
    }
  }

  // Nothing but a bullet is dropped, and nothing but a line break is added.
  claim every at, piece in old all {
    result.has(piece) or (is_bullet_at(phrase, old all, at) and not is_protected[piece.span.start])
  }

  claim every piece in result {
    (old all).has(piece) or (is_break_at(phrase, piece.span.start) and piece.key == line_break)
  }

  is_one_line = find_break(phrase, Span { start: 0, end: phrase.size }) is none
  if is_one_line and not (all.first() is some(first) and can_be_bullet(phrase, first.span)) {
    return all
  }

  var marked = List<Piece>(), gap_start = 0
  for index, piece in take all {
    invariant gap_start == if index == 0 { 0 } else { (old all)[index - 1].span.end }
    invariant if pieces.are_in_order(old all) {
      pieces.are_in_order(marked) and every done in marked { done.span.end <= gap_start }
    }

    invariant every at in 0..index {
      marked.has((old all)[at])
        or (is_bullet_at(phrase, old all, at) and not is_protected[(old all)[at].span.start])
    }

    invariant every done in marked {
      (old all).has(done) or (is_break_at(phrase, done.span.start) and done.key == line_break)
    }

    found = find_break(phrase, Span { start: gap_start, end: piece.span.start })
    if found is some(at) and not is_protected[at] and not marked.is_empty() {
      marked.push(Piece { span: Span { start: at, end: at + 1 }, key: line_break })
    }

    gap_start = piece.span.end
    is_bullet = (index == 0 or found is not none) and can_be_bullet(phrase, piece.span)
    if not is_bullet or is_protected[piece.span.start] { marked.push(piece) }
  }

  marked
}

spec fn is_break_at(phrase: Str, at: Int) -> Bool { phrase[at] is '\n' | '\r' }

spec fn is_bullet_at(phrase: Str, all: [Piece], at: Int) -> Bool {
  span = all[at].span
  begins_line = at == 0 or any gap in all[at - 1].span.end..span.start { is_break_at(phrase, gap) }
  begins_line and phrase[span.start..span.end] is "-" | "*" | "•" and phrase[span.end] is ' ' | '\t'
}

fn can_be_bullet(phrase: Str, span: Span) -> Bool {
  phrase[span.start..span.end] is "-" | "*" | "•" and phrase.get(span.end) is some(' ' | '\t')
}

// Returns the offset of the first line feed or carriage return in a span.
pub fn find_break(phrase: Str, span: Span) -> Size? {
  claim if result is some(at) { span.start <= at < span.end and is_break_at(phrase, at) }
  claim if result is none {
    every at in span.start..span.end { not is_break_at(phrase, at) }
  }

  span.start + try phrase.bytes[span.start..span.end].find_in(break_bytes)
}
