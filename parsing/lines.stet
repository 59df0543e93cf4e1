// Finds where a phrase's lines divide it.

import ./pieces { Piece, line_break }
import ./tree { Span }

const break_bytes = ascii_set("\n\r")

// Adds a piece for each line break that's between two others, unless it's protected.
pub fn mark(take all: List<Piece>, phrase: Str, is_protected: [Bool]) -> List<Piece> {
  if find_break(phrase, Span { start: 0, end: phrase.size }) is none { return all }

  var marked = List<Piece>(), gap_start = 0
  for piece in take all {
    found = find_break(phrase, Span { start: gap_start, end: piece.span.start })
    if found is some(at) and not is_protected[at] and not marked.is_empty() {
      marked.push(Piece { span: Span { start: at, end: at + 1 }, key: line_break })
    }

    gap_start = piece.span.end
    marked.push(piece)
  }

  marked
}

// Returns the offset of the first line feed or carriage return in a span.
pub fn find_break(phrase: Str, span: Span) -> Size? {
  span.start + try phrase.bytes[span.start..span.end].find_in(break_bytes)
}
