// Finds the joining words and the punctuation in a phrase. Everything else is text.

import ./pieces { Piece }
import ./protection
import ./tree { Span }
import ./vocabulary { Role, Vocabulary }

pub type Symbol = text | comma | semicolon | word(Role)

pub data Token { symbol: Symbol, span: Span }

type Scanner { pieces: [Piece], is_protected: [Bool], vocabulary: read Vocabulary }

pub fn scan(phrase: Str, vocabulary: Vocabulary) -> List<Token> {
  all = pieces.split(phrase)
  is_protected = protection.find(phrase, all, vocabulary)
  scanner = Scanner { pieces: all, is_protected, vocabulary }
  var tokens = List<Token>(), at = 0
  while at < scanner.pieces.size {
    (symbol, size) = scanner.symbol_at(at)
    span = Span {
      start: scanner.pieces[at].span.start,
      end: scanner.pieces[at + size - 1].span.end,
    }

    tokens.push(Token { symbol, span })
    at += size
  }

  tokens
}

// Returns the symbol that begins at a piece, and how many pieces it takes.
fn Scanner.symbol_at(self, at: Size) -> (Symbol, Size) {
  if not @is_free(at, 1) { return (:text, 1) }
  if @pieces[at].key == "," { return (:comma, 1) }
  if @pieces[at].key == ";" { return (:semicolon, 1) }
  if @is_break(at) {
    for found in reverse @vocabulary.words.matches(@pieces[at..]) {
      if @is_free(at, found.size) and @is_break(at + found.size) {
        return (:word(found.value), found.size)
      }
    }
  }

  (:text, 1)
}

// Whether these pieces are all outside the parts that are never split.
fn Scanner.is_free(self, at: Size, size: Size) -> Bool {
  @pieces[at..at + size].all(piece => not @is_protected[piece.span.start])
}

// Whether a joining word can begin or end just before this piece. It has to stand apart, so there's
// none in "rock-and-roll" or "R&D".
fn Scanner.is_break(self, at: Size) -> Bool {
  if at == 0 or at == @pieces.size { return true }
  before = @pieces[at - 1]
  after = @pieces[at]
  before.span.end < after.span.start or before.is_punctuation() or after.is_punctuation()
}
