// Collects the scanner's tokens, and makes one token of those between each pair of brackets. Each
// list's line breaks are resolved as it ends.

import ./breaks
import ./errors { ParseError, max_nesting }
import ./pieces { Piece }
import ./tokens { Source, Token, are_in_order, hold }
import ./tree { Span }

// The tokens from an open bracket's `first_token` on are inside it.
pub type Nest { tokens: List<Token> = [], open: List<OpenBracket> = [] }

type OpenBracket { start: Size, closer: Text, first_token: Size }

// Whether everything is in order, and over by this offset.
pub spec fn Nest.ends_by(self, offset: Int) -> Bool {
  are_in_order(@tokens)
    and (every token in @tokens { token.span.start <= offset and token.span.end <= offset })
    and (every bracket in @open { bracket.start <= offset and is_in_place(bracket, @tokens) })
    and every depth, outer in @open {
      every inner in depth..@open.size {
        outer.first_token <= @open[inner].first_token and outer.start <= @open[inner].start
      }
    }
}

// Whether a bracket is in its place among the tokens, so that its span will hold those inside it.
spec fn is_in_place(bracket: OpenBracket, tokens: [Token]) -> Bool {
  bracket.first_token <= tokens.size and every index, token in tokens {
    if index < bracket.first_token {
      token.span.start <= bracket.start
    } else {
      bracket.start <= token.span.start
    }
  }
}

pub spec fn Nest.holds(self, part: Span) -> Bool {
  any token in @tokens { token.holds(part) }
}

pub fn Nest.new() -> Nest { Nest {} }

pub fn Nest.push(edit self, take token: Token) { @tokens.push(token) }

// A closing bracket that closes nothing is text, as in "a) red, b) blue".
pub fn Nest.is_bracket(self, piece: Piece) -> Bool {
  closer_of(piece.key) is not none or @open.last()?.closer == piece.key
}

// Opens a pair of brackets, or closes the innermost.
pub fn Nest.add_bracket(edit self, piece: Piece, source: Source) {
  if closer_of(piece.key) is some(closer) {
    if @open.size == max_nesting { fail ParseError.too_deep(piece.span.start) }
    @open.push(OpenBracket { start: piece.span.start, closer, first_token: @tokens.size })
    return
  }

  bracket = @open.remove(@open.size - 1)
  inside = breaks.resolve(@tokens.split_off(bracket.first_token), source, follows_item: true)
  @tokens.push(Token {
    symbol: :brackets(inside),
    span: Span { start: bracket.start, end: piece.span.end },
  })
}

table closer_of(opener: Str) -> Str? {
  "("  => ")"
  "["  => "]"
  "\{" => "}"
  else => none
}

// Returns the phrase's tokens.
pub fn Nest.finish(take self, source: Source) -> List<Token> {
  if @open.last() is some(bracket) { fail ParseError.unclosed_bracket(bracket.start) }
  breaks.resolve(take @tokens, source, follows_item: false)
}

// Whether the innermost brackets have had nothing but commas and semicolons.
pub fn Nest.is_at_start_of_brackets(self) -> Bool {
  @open.last() is some(bracket)
    and @tokens[bracket.first_token..].last_where(token => not token.is_divider()) is none
}

// Whether the last token is a conjunction, or a line break that one crosses. At a break, it doesn't
// count if it's the phrase's first token, or is outside the innermost brackets.
pub fn Nest.ends_in_conjunction(self, phrase: Str) -> Bool {
  if @tokens.last()?.is_conjunction() == true { return true }
  word = @tokens.size - 2
  word > 0
    and word >= (@open.last()?.first_token else 0)
    and breaks.is_crossed(@tokens, word + 1, phrase)
}
