// Lets an exception or a negation go on past the end of an unfinished line. If that line break
// divided, the nuts of "anything except\nnuts" would be included.

import ./negations
import ./terms
import ./tokens { Source, Token, any_except_or_no, are_in_order, hold }
import ./tree { Span }
import ./wrapped

// Removes the line break after each such line. It doesn't look inside brackets. `follows_item` says
// that the list may begin with a conjunction.
pub fn join_lines(take tokens: List<Token>, source: Source, follows_item: Bool) -> List<Token> {
  claim every part: Span {
    if hold(old tokens, part) { hold(result, part) }
  }

  if not tokens.any(Token.is_line_break) { return tokens }

  // How many words for "except" or "no" there have been since the last break that surely divides.
  var words = 0
  for at in 0..tokens.size {
    if tokens[at].symbol is :word(:joins(_)) and joins_nothing(tokens, at, words, source.phrase) {
      tokens[at].symbol = :text
    }

    if tokens[at].is_except_or_no() { words += 1 }
    if tokens[at].symbol is :semicolon and not wrapped.can_be_space(tokens, at, source.phrase) {
      words = 0
    }
  }

  if not any_except_or_no(tokens) { return tokens }
  for at in wrapped.find_running_on(tokens, source, follows_item) { add_colon(edit tokens[at]) }
  is_space = wrapped.find_spaces(tokens, source, follows_item)
  join(tokens, is_space, source.phrase)
}

// Whether a conjunction beside a line break is an item, as Oregon is in "not:\nOR\nWA". It has to
// be made text, or it would join the items on each side once the break had gone.
fn joins_nothing(tokens: [Token], at: Size, earlier_words: Int, phrase: Str) -> Bool {
  begins_line = at > 0 and tokens[at - 1].is_line_break()
  ends_line = at + 1 < tokens.size and tokens[at + 1].is_line_break()
  is_in_capitals = tokens[at].is_in_capitals(phrase)
  if not begins_line and not (ends_line and is_in_capitals) { return false }
  if terms.has_item_before(tokens, at, phrase) {
    return begins_line and ends_line and is_in_capitals
  }

  before = tokens[if begins_line { at - 2 } else { at - 1 }]
  has_item_after = tokens.get(at + 1) is some(next) and begins_item(next)
  if is_in_capitals { return before.has_colon or not has_item_after }

  // One in lower case may have to carry on an earlier word's list, as in "except tea
  // without\nor\nx".
  earlier_words == 1 and before.symbol is not :word(:joins(_)) and not has_item_after
}

// Removes the breaks that are spaces, and those after lines that plainly go on.
pub fn join(take tokens: List<Token>, is_space: [Bool], phrase: Str) -> List<Token> {
  claim every part: Span {
    if hold(old tokens, part) { hold(result, part) }
  }

  // `word` is the position in `kept` of this clause's last word that excepts or negates.
  var kept = List<Token>(), word: Size? = none
  for index, token in take tokens {
    invariant if are_in_order(old tokens) {
      are_in_order(kept) and every done in kept {
        every later in (old tokens)[index..] {
          done.span.start <= later.span.start and done.span.end <= later.span.end
        }
      }
    }

    invariant every part: Span {
      if (any done in (old tokens)[..index] { done.holds(part) }) {
        any done in kept { done.holds(part) }
      }
    }

    if token.is_line_break() and is_space[index] { continue }
    if kept.last() is some(last) and last.is_line_break() {
      if word is some(at) and goes_on(kept[at..kept.size - 1], token, phrase) {
        _ = kept.pop()
        if is_heading(kept[at..]) { add_colon(edit kept[at]) }
      }
    }

    if kept.last()?.symbol is some(:semicolon) { word = none }
    if rules_out(token, after: kept) { word = kept.size }
    kept.push(token)
  }

  kept
}

// The "no" of "order no: 5" doesn't, since it isn't at the start of an item.
fn rules_out(token: Token, after: [Token]) -> Bool {
  match token.symbol {
    :word(:excepts | :excepts_from_all | :negates_after_item) => true
    :word(:negates) => after.last()?.symbol is not some(:text | :brackets(_))
    else => false
  }
}

// `line` is the rest of a line from its word, and `next` is the first token of the next one.
fn goes_on(line: [Token], next: Token, phrase: Str) -> Bool {
  last = line[line.size - 1]
  is_negation = negations.is_negating(line[0])
  if negations.is_nor(next) { return is_negation and line.size > 1 }

  is_unfinished = is_heading(line)
    or (last.symbol is :word(:joins(_)) and last.is_in_capitals(phrase))
    or (is_negation and negations.is_nor(last))
  is_unfinished and begins_item(next)
}

pub fn begins_item(token: Token) -> Bool {
  token.symbol is :text | :brackets(_) | :word(:opens(_)) or negations.is_negating(token)
}

// Whether a word has all of its items on later lines. A "no" with no colon is an answer in itself.
fn is_heading(line: [Token]) -> Bool {
  match line {
    [word] => word.has_colon or word.symbol is not :word(:negates)
    [word, last] => word.exception is not none and last.symbol is :comma
    else => false
  }
}

fn add_colon(edit word: Token) {
  word.has_colon = true
  if edit word.exception is some(exception) { exception.runs_to_end = true }
}
