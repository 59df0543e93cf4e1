// What the scanner makes of a phrase: its joining words, its punctuation and the text between them.

import unicode
import ./tree { Span }
import ./vocabulary { Role, Vocabulary }

pub type Symbol = text | comma | semicolon | word(Role) | brackets(List<Token>)

// What a word for "except" begins.
pub data Exception {
  // Which joining word it is, however that was typed.
  word: Size,
  // With a colon, or first in its brackets, it runs to the closing bracket or the phrase's end.
  runs_to_end: Bool,
}

// A word for "except" or "no" takes in a colon that's written after it. breaks.stet implies one
// where the word's items are on later lines.
pub type Colon = written | implied

// A line break is a semicolon with `ends_line`. It `is_crossed` if a conjunction just before it
// joins the next line.
pub data Token {
  symbol: Symbol,
  span: Span,
  exception: Exception? = none,
  colon: Colon? = none,
  ends_line: Bool = false,
  is_crossed: Bool = false,
}

pub fn Token.has_any_colon(self) -> Bool { @colon is not none }

pub fn Token.is_line_break(self) -> Bool { @symbol is :semicolon and @ends_line }

pub fn Token.is_divider(self) -> Bool { @symbol is :comma | :semicolon }

pub fn Token.is_conjunction(self) -> Bool { @symbol is :word(:joins(_)) }

pub fn Token.excepts_rest(self) -> Bool { @exception?.runs_to_end == true }

pub fn Token.is_except_or_no(self) -> Bool {
  @symbol is :word(:excepts | :excepts_from_all | :negates | :negates_after_item)
}

// Whether there's a word for "except" or "no" among these tokens, even in brackets.
pub fn any_except_or_no(tokens: [Token]) -> Bool {
  // allow(may-not-terminate): each round goes inside brackets, which the scanner limits.
  tokens.any(token => match token.symbol {
    :brackets(inside) => any_except_or_no(inside)
    else => token.is_except_or_no()
  })
}

pub fn Token.is_in_capitals(self, phrase: Str) -> Bool {
  text = phrase[@span.start..@span.end]
  text.chars.any(char => unicode.is_upper(char))
    and not text.chars.any(char => unicode.is_lower(char))
}

// Whether `part` is within one token of text, which may be inside brackets.
pub spec fn hold(tokens: [Token], part: Span) -> Bool {
  are_in_order(tokens) and any token in tokens { token.holds(part) }
}

pub spec fn Token.holds(self, part: Span) -> Bool {
  @span.holds(part) and match @symbol {
    :text => true
    :brackets(inside) => hold(inside, part)
    :comma | :semicolon | :word(_) => false
  }
}

pub spec fn are_in_order(tokens: [Token]) -> Bool {
  every first in 0..tokens.size {
    every later in first..tokens.size {
      tokens[first].span.start <= tokens[later].span.start
        and tokens[first].span.end <= tokens[later].span.end
    }
  }
}

// A phrase that's ready to be read. `is_protected` marks the bytes that are never split.
pub data Source {
  phrase: Str,
  vocabulary: read Vocabulary,
  is_protected: List<Bool>,
  tokens: List<Token>,
}
