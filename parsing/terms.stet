// Cuts a list's tokens into terms, each of which is an item, a pair of brackets or an "etc.".

import ./chain { Link, Opener }
import ./tokens { Exception, Token, hold }
import ./tree { Kind, Span }

pub data Negation {
  // The position of the negating word in its term.
  word: Size,
  // How many tokens before it make up the item that the group is a detail of, if there's one.
  subject: Size,
  // How many terms it reaches, starting with its own, and how many its shortest rival does.
  size: Size,
  least_size: Size,
}

// A term has at least one token, and `link` is what came before it. Semicolons divide a list into
// clauses. `exception` and `negation` are the ones that this term is the first of.
pub data Term {
  link: Link,
  begins_clause: Bool = false,
  exception: Exception? = none,
  negation: Negation? = none,
  is_after_nor: Bool = false,
  // Whether its exception has "anything but" right after a comma or a semicolon.
  stands_apart: Bool = false,
  // Whether it begins with a negation that ends any exception that gets this far.
  ends_exception: Bool = false,
  // Whether `reach.mark` found that an exception ends just before it, for whatever reason. A
  // none-of group's terms are read by themselves, and that reason may lie outside them.
  follows_exception: Bool = false,
  tokens: [Token],
}

pub fn Term.begins_exception(self) -> Bool { @exception is not none }

// Whether the rest of the list, from this term on, is left out.
pub fn Term.excepts_rest(self) -> Bool { @exception?.runs_to_end == true }

// Returns the term's text, without any brackets that follow its item.
pub fn Term.text(self, phrase: Str) -> Str {
  from phrase

  last = @tokens.find_last_where(token => token.symbol is not :brackets(_)) else @tokens.size - 1
  phrase[@tokens[0].span.start..@tokens[last].span.end]
}

// Returns how many tokens an aside takes at the start of the term. It has the only commas.
pub fn Term.aside_size(self) -> Size {
  if @tokens.find_last_where(Token.is_divider) is some(comma) { comma + 1 } else { 0 }
}

pub fn Term.trails_off(self) -> Bool { @tokens is [only] and only.symbol is :word(:trails_off(_)) }

pub fn Term.opener(self) -> Opener? {
  [first, second, ..] = @tokens else return none
  :word(:opens(kind)) = first.symbol else return none
  has_inner_partner =
    second.symbol is :brackets(inside) and inside.any(token => conjunction_of(token) == kind)
  Opener { kind, rest: second.span.start, has_inner_partner }
}

fn conjunction_of(token: Token) -> Kind? {
  match token.symbol {
    :word(:joins(kind)) => kind
    :word(:trails_off(kind)) => kind
    else => none
  }
}

pub spec fn any_holds(terms: [Term], part: Span) -> Bool {
  any term in terms { hold(term.tokens, part) }
}

// What the next token begins, as seen from the one before it.
type Ahead = nothing | item | item_after_comma | note

// Whether the tokens of a pair of brackets hold more than plain text.
pub fn has_list(tokens: [Token], phrase: Str) -> Bool {
  find_joining(tokens, phrase, follows_item: true).has(true)
    or tokens.any(token => token.symbol is :brackets(inside) and has_list(inside, phrase))
}

// `follows_item` says that the list may begin with a conjunction, as it does in "tea (or coffee)".
pub fn split(tokens: [Token], phrase: Str, follows_item: Bool) -> List<Term> {
  claim every part: Span {
    if hold(tokens, part) { any_holds(result, part) }
  }

  is_joining = find_joining(tokens, phrase, follows_item)
  var terms = List<Term>(), next = Term { link: Link {}, tokens: [] }, start = 0
  for at, token in tokens {
    invariant every part: Span {
      if hold(tokens, part) { any_holds(terms, part) or hold(tokens[start..], part) }
    }

    if not is_joining[at] { continue }
    finish(edit terms, edit next, tokens[start..at])
    start = at + 1
    match token.symbol {
      // One just after "except" or a conjunction begins an aside, and sets nothing else off.
      :comma => if not next.begins_exception() and next.link.kind is none {
        next.link.has_punctuation = true
      }
      :semicolon => if not next.begins_exception() {
        next.link.has_punctuation = true
        next.begins_clause = true
      }
      :word(:joins(kind)) => next.link.kind = kind
      :word(:excepts) => next.exception = next.exception else token.exception
      :word(:excepts_from_all) => {
        next.exception = next.exception else token.exception
        if at > 0 and tokens[at - 1].is_divider() { next.stands_apart = true }
      }
      :word(:trails_off(kind)) => {
        next.link.kind = kind else next.link.kind
        finish(edit terms, edit next, tokens[at..start])
      }
      :text | :brackets(_) | :word(_) => panic("these are always part of a term")
    }
  }

  finish(edit terms, edit next, tokens[start..])
  terms
}

// Gives the next term its tokens, if there are any, and starts another.
fn finish(edit terms: List<Term>, edit next: Term, tokens: [Token]) {
  from tokens
  claim every part: Span {
    if hold(tokens, part) or any_holds(old terms, part) { any_holds(terms, part) }
  }

  if tokens.is_empty() { return }

  // If nothing comes between two terms, as in "a etc. (b)", they're divided as if by a comma.
  if next.link.is_absent() and not next.begins_exception() { next.link.has_punctuation = true }
  terms.push(Term { ..next, tokens })
  next = Term { link: Link {}, tokens: [] }
}

// Says which tokens come between terms. A joining word with nothing to join is part of a term, so
// that Oregon isn't lost from "WA and OR".
fn find_joining(tokens: [Token], phrase: Str, follows_item: Bool) -> List<Bool> {
  claim result.size == tokens.size
  claim every at, token in tokens {
    if token.symbol is :text | :brackets(_) { not result[at] }
  }

  var is_joining = List.filled(tokens.size, false), ahead = Ahead.nothing, has_later_item = false
  for at, token in reverse tokens {
    is_joining[at] = match token.symbol {
      :text | :brackets(_) | :word(:opens(_)) => false
      :word(:negates | :negates_after_item | :joins_negated | :set_phrase) => false
      :comma | :semicolon | :word(:trails_off(_)) => true
      :word(:excepts | :excepts_from_all) => {
        ahead is :item | :item_after_comma or (token.excepts_rest() and has_later_item)
      }
      :word(:joins(_)) if ahead == :item_after_comma => {
        can_precede_aside(tokens, at, phrase, follows_item)
          and keep_aside(tokens, at + 1, phrase, edit is_joining)
      }
      :word(:joins(_)) => {
        // In "WA and OR etc.", the first conjunction needs the second as its item.
        is_needed = at > 0
          and tokens[at - 1].symbol is :word(:joins(_))
          and not begins_list(tokens, at - 1, follows_item: false)
        not begins_list(tokens, at, follows_item)
          and (ahead == :item or (ahead == :note and not is_needed))
      }
    }

    if not is_joining[at] { has_later_item = true }
    ahead = match token.symbol {
      _ if not is_joining[at] => :item
      :comma if ahead is :item | :item_after_comma => :item_after_comma
      :semicolon if token.is_crossed and ahead == :item => :item
      :word(:excepts | :excepts_from_all | :trails_off(_)) => :note
      else => :nothing
    }
  }

  is_joining
}

// Whether a token has nothing before it in its list. An exception that runs to the end is a list of
// its own.
fn begins_list(tokens: [Token], at: Size, follows_item: Bool) -> Bool {
  before = tokens[..at].last_where(token => not token.is_divider()) else return not follows_item
  before.excepts_rest()
}

// If the comma at `start` begins an aside, as in "tea or, failing that, coffee", this makes the
// aside part of the item after it, and returns true.
fn keep_aside(tokens: [Token], start: Size, phrase: Str, edit is_joining: [Bool]) -> Bool {
  words = tokens[start + 1..]
  size = words.find_where(token => token.symbol is :comma or not is_plain(token)) else return false
  end = start + 1 + size
  if size == 0 or tokens[end].symbol is not :comma or is_joining.get(end + 1) != false {
    return false
  }

  // A list in brackets has no text for the aside to be part of.
  is_alone = is_joining.get(end + 2) != false
  if is_alone and tokens[end + 1].symbol is :brackets(inside) and has_list(inside, phrase) {
    return false
  }

  is_joining[end] = false
  true
}

// Whether a token has no joining word or semicolon in it.
fn is_plain(token: Token) -> Bool {
  match token.symbol {
    :text | :comma => true
    :brackets(inside) => inside.all(is_plain)
    :word(role) => role.is_for_negation()
    :semicolon => false
  }
}

// Whether a conjunction comes right after an item, and isn't in capitals. One that is may be an
// item itself, as it is in "Portland OR, Seattle WA, Boise ID".
fn can_precede_aside(tokens: [Token], at: Size, phrase: Str, follows_item: Bool) -> Bool {
  if tokens[at].is_in_capitals(phrase) { return false }
  before = tokens.get(at - 1) else return follows_item
  match before.symbol {
    :text | :brackets(_) | :word(:opens(_)) => true
    :word(:joins(_)) => before.is_in_capitals(phrase)
    :word(role) => role.is_for_negation()
    else => false
  }
}
