// Finds where a phrase's lines divide it, and drops their bullets.

import ./pieces { Piece, line_break }
import ./tree { Span }

const break_bytes = ascii_set("\n\r")

// Adds a piece for each line break that's between two others, and drops each bullet. It leaves
// protected text as it is.
pub fn mark(take all: List<Piece>, phrase: Str, is_protected: [Bool]) -> List<Piece> {
  is_one_line = find_break(phrase, Span { start: 0, end: phrase.size }) is none
  if is_one_line and not (all.first() is some(first) and can_be_bullet(phrase, first.span)) {
    return all
  }

  var marked = List<Piece>(), gap_start = 0
  for index, piece in take all {
    found = find_break(phrase, Span { start: gap_start, end: piece.span.start })
    if found is some(at) and not is_protected[at] and not marked.is_empty() {
      marked.push(Piece { span: Span { start: at, end: at + 1 }, key: line_break })
    }

    gap_start = piece.span.end
    is_bullet = (index == 0 or found is not none) and can_be_bullet(phrase, piece.span)
    if not is_bullet or is_protected[piece.span.start] { marked.push(piece) }
  }

  marked
}

fn can_be_bullet(phrase: Str, span: Span) -> Bool {
  phrase[span.start..span.end] is "-" | "*" | "•" and phrase.get(span.end) is some(' ' | '\t')
}

// Returns the offset of the first line feed or carriage return in a span.
pub fn find_break(phrase: Str, span: Span) -> Size? {
  span.start + try phrase.bytes[span.start..span.end].find_in(break_bytes)
}
