// Finds the joining words and the punctuation in a phrase. Everything else is text.

import ./errors { ParseError, max_bracket_depth }
import ./pieces { Piece }
import ./protection
import ./tree { Span }
import ./vocabulary { Role, Vocabulary }

pub type Symbol = text | comma | semicolon | word(Role) | brackets(List<Token>)

pub data Token { symbol: Symbol, span: Span }

type Scanner { pieces: [Piece], is_protected: [Bool], vocabulary: read Vocabulary }

type OpenBracket { start: Size, closer: Text, first_token: Size }

// A closing bracket that closes nothing is text, as in "a) red, b) blue".
pub fn scan(phrase: Str, vocabulary: Vocabulary) -> List<Token> {
  all = pieces.split(phrase)
  is_protected = protection.find(phrase, all, vocabulary)
  scanner = Scanner { pieces: all, is_protected, vocabulary }
  var tokens = List<Token>(), open = List<OpenBracket>(), at = 0
  while at < all.size {
    piece = all[at]
    is_free = scanner.is_free(at, 1)
    if is_free and closer_of(piece.key) is some(closer) {
      if open.size == max_bracket_depth { fail ParseError.too_deep(piece.span.start) }
      open.push(OpenBracket { start: piece.span.start, closer, first_token: tokens.size })
      at += 1
    } else if is_free and open.last()?.closer == piece.key {
      bracket = open.remove(open.size - 1)
      inside = tokens.split_off(bracket.first_token)
      span = Span { start: bracket.start, end: piece.span.end }
      tokens.push(Token { symbol: :brackets(inside), span })
      at += 1
    } else {
      (symbol, size) = scanner.symbol_at(at)
      span = Span { start: piece.span.start, end: all[at + size - 1].span.end }
      tokens.push(Token { symbol, span })
      at += size
    }
  }

  if open.last() is some(bracket) { fail ParseError.unclosed_bracket(bracket.start) }
  tokens
}

table closer_of(opener: Str) -> Str? {
  "("  => ")"
  "["  => "]"
  "\{" => "}"
  else => none
}

// Returns the symbol that begins at a piece, and how many pieces it takes.
fn Scanner.symbol_at(self, at: Size) -> (Symbol, Size) {
  if not @is_free(at, 1) { return (:text, 1) }
  if @pieces[at].key == "," { return (:comma, 1) }
  if @pieces[at].key == ";" { return (:semicolon, 1) }
  if @is_break(at) {
    for found in reverse @vocabulary.words.matches(@pieces[at..]) {
      if @is_free(at, found.size) and @is_break(at + found.size) {
        return (:word(found.value), found.size)
      }
    }
  }

  (:text, 1)
}

// Whether these pieces are all outside the parts that are never split.
fn Scanner.is_free(self, at: Size, size: Size) -> Bool {
  @pieces[at..at + size].all(piece => not @is_protected[piece.span.start])
}

// Whether a joining word can begin or end just before this piece. It has to stand apart, so there's
// none in "rock-and-roll" or "R&D".
fn Scanner.is_break(self, at: Size) -> Bool {
  if at == 0 or at == @pieces.size { return true }
  before = @pieces[at - 1]
  after = @pieces[at]
  before.span.end < after.span.start or before.is_punctuation() or after.is_punctuation()
}
