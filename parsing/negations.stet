// Finds the negating words that count, and each "nor" that joins. The others are text.

import ./chain { Link }
import ./exceptions
import ./reach
import ./terms { Term, any_holds }
import ./tokens { Token, hold }
import ./tree { Kind, Span }

// A word that negates, unless an earlier negation reaches its term. `at` and `subject` are as in a
// Negation. One after an aside begins its item, though it has the aside as its subject. Its colon
// may be written or implied.
pub data Word { at: Size, subject: Size, begins_item: Bool, has_colon: Bool }

// Cuts a list in which negating words count into terms, and sets their `ends_exception`.
pub fn split(tokens: [Token], phrase: Str, follows_item: Bool) -> List<Term> {
  from tokens, phrase
  claim every part: Span {
    if hold(tokens, part) { any_holds(result, part) }
  }

  var list = terms.split(tokens, phrase, follows_item), end = list.size
  for start in reverse 0..list.size {
    if list[start].begins_exception() and find_resuming(list[start..end], phrase) is some(at) {
      list[start + at].ends_exception = true
    }

    if list[start].begins_exception() or list[start].begins_clause { end = start }
  }

  list
}

// Finds the first of an exception's later items that begins with a negation, has a comma or an
// "and" before it but no "or", and isn't inside a pair.
fn find_resuming(excepted: [Term], phrase: Str) -> Size? {
  if excepted.size == 1 { return none }

  var candidates = List<Size>()
  for at, word in find_words(excepted, List.filled(excepted.size, false), phrase) {
    term = excepted[at]
    if at > 0 and term.link.kind != :one_of and begins(term, word, phrase) { candidates.push(at) }
  }

  if candidates.is_empty() { return none }
  is_unpaired = reach.find_unpaired(excepted, phrase)
  candidates.first_where(at => is_unpaired[at])
}

// Returns each term's word. One in an exception has none.
pub fn find_words(list: [Term], is_excepted: [Bool], phrase: Str) -> List<Word?> {
  var words = List<Word?>.filled(list.size, none), later_kinds = List<Kind>()
  for at, term in reverse list {
    if not is_excepted[at] {
      has_pair = term.opener() is some(opener) and later_kinds.has(opener.kind)
      words[at] = word_in(term, has_pair, phrase)
      if term.link.kind is some(kind) { later_kinds.push_unique(kind) }
    }

    if term.begins_clause { later_kinds.clear() }
  }

  words
}

// The item starts after any aside, or after an opening word that has a conjunction to pair with.
fn word_in(term: Term, has_pair: Bool, phrase: Str) -> Word? {
  aside_size = term.aside_size()
  start = if has_pair and aside_size == 0 { 1 } else { aside_size }
  for at in start..term.tokens.size {
    token = term.tokens[at]
    begins_item = at == start
    can_negate = if begins_item {
      is_negating(token)
    } else {
      token.symbol is :word(:negates_after_item)
    }

    if can_negate and is_item(term.tokens[at + 1..], phrase) {
      subject = if not begins_item { at } else if aside_size > 0 { at - 1 } else { 0 }
      return Word { at, subject, begins_item, has_colon: token.has_any_colon() }
    }
  }

  none
}

pub fn is_negating(token: Token) -> Bool { token.symbol is :word(:negates | :negates_after_item) }

// Whether the tokens of a pair of brackets hold a negation.
pub fn is_within(tokens: [Token], phrase: Str, follows_item: Bool) -> Bool {
  list = split(tokens, phrase, follows_item)
  is_excepted = exceptions.find_excepted(list, phrase)
  for at, word in find_words(list, is_excepted, phrase) {
    // allow(may-not-terminate): each round goes inside brackets, which the scanner limits.
    if word is not none or (not is_excepted[at] and is_in_brackets(list[at].tokens, phrase)) {
      return true
    }
  }

  false
}

// Whether there's a negation in any of a term's brackets that the reader looks into.
pub fn is_in_brackets(tokens: [Token], phrase: Str) -> Bool {
  :brackets(last) = tokens[tokens.size - 1].symbol else return false
  is_within(last, phrase, follows_item: tokens.size > 1)
    or (tokens is [_, _] and terms.has_list(last, phrase) and is_in_brackets(tokens[..1], phrase))
}

// Whether a term with this word begins with a negation, even in brackets, as "(no eggs)" does.
pub fn begins(term: Term, word: Word?, phrase: Str) -> Bool {
  if word is some(own) { return own.begins_item }
  [only] = term.tokens else return false
  :brackets(inside) = only.symbol else return false

  // allow(may-not-terminate): each round goes inside brackets, which the scanner limits.
  list = split(inside, phrase, follows_item: false)
  first = list.first() else return false
  not first.begins_exception()
    and begins(first, find_words(list, exceptions.find_excepted(list, phrase), phrase)[0], phrase)
}

// Whether what follows a negating word is an item. It isn't in "no (or maybe)" or "no nor yes".
fn is_item(rest: [Token], phrase: Str) -> Bool {
  first = rest.first() else return false
  continues_list = rest.size == 1
    and first.symbol is :brackets(inside)
    and terms.split(inside, phrase, follows_item: true).first()?.link.kind is not none
  not is_nor(first) and not continues_list and not is_blank(rest, phrase)
}

// Whether a term's tokens name nothing, as "etc.", "()" and "(except figs)" don't.
pub fn is_blank(tokens: [Token], phrase: Str) -> Bool {
  [first, ..] = tokens else return true
  :brackets(inside) = first.symbol else return first.symbol is :word(:trails_off(_))
  if tokens is [_, last] and last.symbol is :brackets(details) {
    // allow(may-not-terminate): each round goes inside brackets, which the scanner limits.
    return terms.has_list(details, phrase)
      and is_blank(tokens[..1], phrase)
      and is_blank_list(terms.split(details, phrase, follows_item: true), phrase)
  }

  tokens.size == 1 and is_blank_list(terms.split(inside, phrase, follows_item: false), phrase)
}

fn is_blank_list(list: [Term], phrase: Str) -> Bool {
  for at, is_excepted in exceptions.find_excepted(list, phrase) {
    if not is_excepted and not is_blank(list[at].tokens, phrase) { return false }
  }

  true
}

pub fn is_nor(token: Token) -> Bool { token.symbol is :word(:joins_negated) }

// Returns the members of the negation that reaches these terms. `word` is its word's position in
// the first.
pub fn members(reached: [Term], word: Size, phrase: Str) -> List<Term> {
  claim every part: Span {
    if any_holds(reached[1..], part) or hold(reached[0].tokens[word + 1..], part) {
      any_holds(result, part)
    }
  }

  var list = copy reached
  list[0] = Term { link: Link {}, tokens: reached[0].tokens[word + 1..] }
  split_at_nor(list, phrase, follows_item: false)
}

// Cuts the terms of a negated list at each "nor" that has an item on both sides. `follows_item`
// says that the list may begin with one, as it does in "no nuts (nor seeds)".
pub fn split_at_nor(take list: List<Term>, phrase: Str, follows_item: Bool) -> List<Term> {
  claim every part: Span {
    if any_holds(old list, part) { any_holds(result, part) }
  }

  if not list.any(term => term.tokens.any(is_nor)) { return list }

  // A "nor" with a comma after it leads to an aside, and then an item.
  var cut = List<Term>(), nor_reach = 0
  is_excepted = exceptions.find_excepted(list, phrase)
  for index, term in list {
    var next = Term { ..term, is_after_nor: index < nor_reach }, start = 0
    for at in term.aside_size()..term.tokens.size {
      invariant start <= at
      invariant every part: Span {
        if any_holds(list[..index], part) { any_holds(cut, part) }
      }

      invariant every part: Span {
        if hold(term.tokens, part) { any_holds(cut, part) or hold(term.tokens[start..], part) }
      }

      has_item = at > start or (at == 0 and (index > 0 or follows_item))
      if is_excepted[index] or not has_item or not is_joining_nor(list[index..], at, phrase) {
        continue
      }

      if at > start {
        cut.push(Term { ..next, tokens: term.tokens[start..at] })
        next = Term { link: Link {}, tokens: [] }
      }

      next.link.kind = :one_of
      next.is_after_nor = true
      start = at + 1
      if start == term.tokens.size { nor_reach = index + 3 }
    }

    if start < term.tokens.size { cut.push(Term { ..next, tokens: term.tokens[start..] }) }
  }

  cut
}

// Whether a token of the first term is a "nor" with an item next, or with a comma and then an item.
fn is_joining_nor(list: [Term], at: Size, phrase: Str) -> Bool {
  tokens = list[0].tokens
  if not is_nor(tokens[at]) { return false }
  if at + 1 < tokens.size { return not is_blank(tokens[at + 1..], phrase) }
  list.get(1) is some(next)
    and next.link.kind is none
    and not next.begins_clause
    and not next.begins_exception()
    and not is_blank(next.tokens, phrase)
}
