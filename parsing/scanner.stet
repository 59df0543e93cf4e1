// Finds the joining words and the punctuation in a phrase. Everything else is text.

import unicode
import ./brackets { Nest }
import ./lines
import ./pieces { Piece, line_break }
import ./protection { is_covered }
import ./quotes
import ./tokens { Exception, Source, Symbol, Token, hold }
import ./tree { Span }
import ./vocabulary { Role, Vocabulary }

type Scanner { pieces: [Piece], is_protected: [Bool], vocabulary: read Vocabulary }

// Cuts a phrase into tokens. Full stops that end lines are dropped.
pub fn scan(phrase: Str, vocabulary: Vocabulary) -> Source {
  claim if succeeds {
    every part: Span {
      if protection.is_found(phrase, pieces.split(phrase), vocabulary, part) {
        hold(result.tokens, part)
      }
    }
  }

  written = pieces.split(phrase)
  is_protected = protection.find(phrase, written, vocabulary)
  source = Source { phrase, vocabulary, is_protected, tokens: [] }
  all = lines.mark(written, phrase, is_protected)
  scanner = Scanner { pieces: all, is_protected, vocabulary }
  var nest = Nest.new(), at = 0
  while at < all.size {
    invariant nest.ends_by(if at == 0 { 0 } else { all[at - 1].span.end })

    // Each protected stretch that has begun is within one token.
    invariant every first in 0..at {
      every last in first..all.size {
        if is_covered(is_protected, stretch(all, first, last)) {
          nest.holds(stretch(all, first, last))
        }
      }
    }

    if scanner.is_free(at, 1) and nest.is_bracket(all[at]) {
      nest.add_bracket(all[at], source)
      at += 1
    } else if scanner.is_full_stop(at) or scanner.repeats_break(at) {
      at += 1
    } else {
      at += scanner.add_token(at, edit nest, phrase)
    }
  }

  Source { ..source, tokens: nest.finish(source) }
}

spec fn stretch(all: [Piece], first: Int, last: Int) -> Span {
  Span { start: all[first].span.start, end: all[last].span.end }
}

// Adds the token that begins at a piece, and returns how many pieces it takes.
fn Scanner.add_token(self, at: Size, edit nest: Nest, phrase: Str) -> Size {
  start = @pieces[at].span.start
  if @follows_quoted_comma(at) {
    nest.push(Token { symbol: :comma, span: Span { start, end: start } })
  }

  (symbol, size) = @symbol_at(at)
  last = @pieces[at + size - 1]
  token = Token {
    symbol,
    span: Span { start, end: last.span.end },
    colon: if symbol is :word(_) and last.key == ":" { :written } else { none },
    ends_line: @pieces[at].key == line_break,
  }

  if symbol is :word(:excepts | :excepts_from_all) {
    @add_except(token, @pieces[at..at + size], edit nest, phrase)
  } else {
    nest.push(token)
  }

  size
}

// `own` has the pieces of a word for "except", and of any colon or dash that it took.
fn Scanner.add_except(self, take token: Token, own: [Piece], edit nest: Nest, phrase: Str) {
  // In "red or anything but blue", the second option is "anything".
  if token.symbol is :word(:excepts_from_all)
      and own.size > 1
      and nest.ends_in_conjunction(phrase) {
    nest.push(Token { symbol: :text, span: own[0].span })
    token.span.start = own[1].span.start
  }

  word = @vocabulary.words.matches(own).last() else panic("the token begins with a joining word")
  runs_to_end = token.colon == :written or nest.is_at_start_of_brackets()
  token.exception = Exception { word: word.id, runs_to_end }
  nest.push(token)
}

// Returns the symbol that begins at a piece, and how many pieces it takes.
fn Scanner.symbol_at(self, at: Size) -> (Symbol, Size) {
  // Nothing that's protected is taken for a comma, a semicolon or any part of a joining word.
  claim result.0 is :text
    or every index in at..at + result.1 { not @is_protected[@pieces[index].span.start] }

  // A token of text takes in the whole of any protected stretch that begins within it.
  claim result.1 >= 1
  claim if pieces.are_in_order(@pieces) {
    every first in at..at + result.1 {
      every last in first..@pieces.size {
        if is_covered(@is_protected, stretch(@pieces, first, last)) {
          result.0 is :text and last < at + result.1
        }
      }
    }
  }

  if not @is_free(at, 1) { return (:text, @protected_size(at)) }
  if @pieces[at].key == "," { return (:comma, 1) }
  if @pieces[at].key == ";" or @pieces[at].key == line_break { return (:semicolon, 1) }
  for found in reverse @vocabulary.words.matches(@pieces[at..]) {
    end = @end_of_word(found.value, at, at + found.size) else continue
    if not @is_free(at, end - at) { continue }
    return (if found.value is :set_phrase { :text } else { :word(found.value) }, end - at)
  }

  (:text, 1)
}

// Returns how many pieces there are in the unbroken stretch of protected text that begins here.
fn Scanner.protected_size(self, at: Size) -> Size {
  var end = at + 1
  while @pieces.get(end) is some(next)
      and @is_protected[next.span.start - 1]
      and @is_protected[next.span.start] {
    end += 1
  }

  end - at
}

// Returns where a joining word's token ends, or none if the word doesn't count in this place.
fn Scanner.end_of_word(self, role: Role, start: Size, end: Size) -> Size? {
  match role {
    :joins(_) | :opens(_) | :joins_negated => {
      if @is_break(start) and @is_break(end) { end } else { none }
    }
    :negates | :negates_after_item => @end_of_negating(start, end)
    :set_phrase => end
    :excepts | :excepts_from_all => if @can_begin_except(start) {
      @end_of_except(end)
    } else {
      none
    }
    :trails_off(_) => {
      // An ellipsis may touch its item, but it can't begin partway through a row of dots.
      can_begin = if @is_dot(start) {
        start == 0 or not @is_dot(start - 1)
      } else {
        @is_break(start)
      }

      if not can_begin { return none }
      after = @skip_stops(end)
      if @is_item_end(after) { after } else { none }
    }
  }
}

fn Scanner.end_of_negating(self, start: Size, end: Size) -> Size? {
  // The "no" of "with no more than" belongs to a set phrase.
  for at in start..end {
    found = @vocabulary.words.matches(@pieces[at..]).last() else continue
    if found.value is :set_phrase and at + found.size > end { return none }
  }

  if not @is_break(start) { return none }
  if @pieces.get(end)?.key == ":" and @is_free(end, 1) { return end + 1 }
  if @is_break(end) { end } else { none }
}

// To miss an "except" is to include what was ruled out, so it needs less of a gap than other words.
fn Scanner.can_begin_except(self, start: Size) -> Bool {
  @is_break(start)
    or @pieces[start - 1].key is "—" | "–" | ":" | "." | "…" | "*"
    or @is_double_hyphen(start - 2)
    or not @is_free(start - 1, 1)
}

fn Scanner.end_of_except(self, end: Size) -> Size? {
  next = @pieces.get(end) else return end
  if next.key == ":" { return end + 1 }
  if @is_break(end) { return end }
  if next.key is "—" | "–" { return end + 1 }
  if @is_double_hyphen(end) { return end + 2 }

  // A word can only touch one that ends in a dot or the like, as in "excl.VAT".
  if next.key.chars.all(pieces.is_word_char) or not @is_free(end, 1) { end } else { none }
}

fn Scanner.is_double_hyphen(self, at: Int) -> Bool {
  @pieces.get(at)?.key == "-" and @pieces.get(at + 1)?.key == "-"
}

fn Scanner.is_dot(self, at: Size) -> Bool { @pieces[at].key is "." | "…" and @is_free(at, 1) }

// Skips any dots, and then any "!" and "?". It doesn't go on to more dots, since each ellipsis in a
// row of "…!" would then skip all the others.
fn Scanner.skip_stops(self, start: Size) -> Size {
  var end = start
  while end < @pieces.size and @is_dot(end) { end += 1 }
  while end < @pieces.size and @pieces[end].key is "!" | "?" and @is_free(end, 1) { end += 1 }
  end
}

// Whether punctuation, a joining word or the end of the phrase is at this piece. A word such as
// "no" doesn't count, since it may turn out to be text.
fn Scanner.is_item_end(self, at: Size) -> Bool {
  if at == @pieces.size or @pieces[at].is_punctuation() { return true }
  @is_break(at)
    and @vocabulary.words.matches(@pieces[at..])
      .any(found => not found.value.is_for_negation() and @is_break(@skip_stops(at + found.size)))
}

// Whether this piece is a full stop that ends a line, and not the last dot of "U.S.".
fn Scanner.is_full_stop(self, at: Size) -> Bool {
  if @pieces[at].key != "." or not @is_free(at, 1) { return false }
  if @pieces.get(at + 1) is some(next) and next.key != line_break { return false }
  not (@pieces[..at + 1] is [.., dot, initial, _]
    and dot.key == "."
    and dot.span.end == initial.span.start
    and initial.key.char_count() == 1
    and initial.key.chars.all(char => unicode.is_letter(char)))
}

// Whether this piece is the line break after a line with just a full stop.
fn Scanner.repeats_break(self, at: Size) -> Bool {
  at >= 2
    and @pieces[at].key == line_break
    and @pieces[at - 2].key == line_break
    and @is_full_stop(at - 1)
    and @is_free(at, 1)
}

// Whether a quoted passage begins here or after this line break, just after one that ends in a
// comma. American style writes a list that way: "Emma," "Dune," and "Ulysses".
fn Scanner.follows_quoted_comma(self, at: Size) -> Bool {
  [.., comma, closer, next] = @pieces[..at + 1] else return false
  opener = @pieces.get(if next.key == line_break { at + 1 } else { at }) else return false
  comma.key == ","
    and quotes.is_closer(closer.key)
    and quotes.is_opener(opener.key)
    and @is_protected[comma.span.start]
    and @is_protected[opener.span.start]
    and not @is_protected[closer.span.end]
}

// Whether these pieces are all outside the parts that are never split.
fn Scanner.is_free(self, at: Size, size: Size) -> Bool {
  @pieces[at..at + size].all(piece => not @is_protected[piece.span.start])
}

// Whether a joining word can begin or end just before this piece. It has to stand apart, so there's
// none in "rock-and-roll" or "R&D".
fn Scanner.is_break(self, at: Size) -> Bool {
  if at == 0 or at == @pieces.size { return true }
  before = @pieces[at - 1]
  after = @pieces[at]
  before.span.end < after.span.start or before.is_punctuation() or after.is_punctuation()
}
