// Cuts text into the smallest parts that a joining word or a known name is made of.

import unicode
import ./tree { Span }

// A run of letters and digits, or any one other character. Whitespace is in no piece. Two pieces
// have the same key if they differ only in case or in how they were typed.
pub data Piece { span: Span, key: Text }

// The key of a piece that `lines.mark` adds.
pub const line_break = "\n"

pub spec fn are_in_order(all: [Piece]) -> Bool {
  every at, piece in all {
    piece.span.start < piece.span.end
      and every later in at + 1..all.size { piece.span.end <= all[later].span.start }
  }
}

// Whether `part` begins where a piece begins, and ends where one ends.
pub spec fn is_aligned(all: [Piece], part: Span) -> Bool {
  (any piece in all { piece.span.start == part.start })
    and any piece in all { piece.span.end == part.end }
}

// Whether `text` begins with the pieces of `phrase`, whatever their case and spacing.
pub spec fn begins_with(text: [Piece], phrase: [Piece]) -> Bool {
  phrase.size <= text.size and every at, piece in phrase { text[at].key == piece.key }
}

pub fn split(text: Str) -> List<Piece> {
  claim are_in_order(result)

  // Each comma is a piece of its own.
  claim every at in 0..text.size {
    if text[at] == ',' {
      any piece in result {
        piece.span.start == at and piece.span.end == at + 1 and piece.key == ","
      }
    }
  }

  var spans = List<Span>(), is_in_word = false, rest = text
  while not rest.is_empty() {
    invariant rest.size <= text.size
    invariant every at, span in spans {
      span.start < span.end <= text.size - rest.size
        and every later in at + 1..spans.size { span.end <= spans[later].start }
    }

    invariant rest.bytes == text.bytes[text.size - rest.size..]
    invariant every at in 0..text.size - rest.size {
      if text[at] == ',' {
        any span in spans { span.start == at and span.end == at + 1 }
      }
    }

    invariant if is_in_word { spans.last() is some(last) and text[last.start] != ',' }

    start = text.size - rest.size
    char = rest.next_char() else break
    end = text.size - rest.size
    if is_in_word and is_word_char(char) {
      spans[spans.size - 1].end = end
    } else if not char.is_space() {
      spans.push(Span { start, end })
    }

    is_in_word = is_word_char(char)
  }

  spans.map(span => Piece { span, key: key_of(text[span.start..span.end]) })
}

fn key_of(piece: Str) -> Text {
  match piece {
    "’" => "'"
    "\u{2010}" | "\u{2011}" => "-"
    else => unicode.name_key(piece)
  }
}

pub fn char_at(text: Str, at: Size) -> Char? {
  var rest = text[at..]
  rest.next_char()
}

pub fn char_before(text: Str, at: Size) -> Char? {
  var rest = text[..at]
  rest.next_back()
}

pub fn is_word_char(char: Char) -> Bool {
  unicode.is_letter(char)
    or is_numeral(char)
    or unicode.category(char) is :nonspacing_mark | :spacing_mark | :enclosing_mark
}

// This includes fractions such as ½.
pub fn is_numeral(char: Char) -> Bool {
  unicode.category(char) is :decimal_number | :letter_number | :other_number
}

pub fn Piece.is_punctuation(self) -> Bool {
  @key is "," | ";" | "(" | ")" | "[" | "]" | "\{" | "}" or @key == line_break
}

fn keys(text: Str) -> List<Text> { split(text).map(piece => piece.key) }

expect keys(" R&D,\u{a0}2nd-hand ") == ["r", "&", "d", ",", "2nd", "-", "hand"]
expect keys("CAFE\u{301}’s") == keys("café's")
