// Finds the joining words and the punctuation in a phrase. Everything else is text.

import ./pieces { Piece }
import ./tree { Span }
import ./vocabulary { Role, Vocabulary }

pub type Symbol = text | comma | semicolon | word(Role)

pub data Token { symbol: Symbol, span: Span }

type Scanner { pieces: List<Piece>, vocabulary: read Vocabulary }

pub fn scan(phrase: Str, vocabulary: Vocabulary) -> List<Token> {
  scanner = Scanner { pieces: pieces.split(phrase), vocabulary }
  var tokens = List<Token>(), at = 0
  while at < scanner.pieces.size {
    (symbol, size) = scanner.symbol_at(at)
    span = Span {
      start: scanner.pieces[at].span.start,
      end: scanner.pieces[at + size - 1].span.end,
    }

    tokens.push(Token { symbol, span })
    at += size
  }

  tokens
}

// Returns the symbol that begins at a piece, and how many pieces it takes.
fn Scanner.symbol_at(self, at: Size) -> (Symbol, Size) {
  if @pieces[at].key == "," { return (:comma, 1) }
  if @pieces[at].key == ";" { return (:semicolon, 1) }
  if @is_break(at) {
    for found in reverse @vocabulary.words.matches(@pieces[at..]) {
      if @is_break(at + found.size) { return (:word(found.value), found.size) }
    }
  }

  (:text, 1)
}

// Whether a joining word can begin or end just before this piece. It has to stand apart, so there's
// none in "rock-and-roll" or "R&D".
fn Scanner.is_break(self, at: Size) -> Bool {
  if at == 0 or at == @pieces.size { return true }
  before = @pieces[at - 1]
  after = @pieces[at]
  before.span.end < after.span.start or before.is_punctuation() or after.is_punctuation()
}
