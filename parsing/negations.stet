// Finds the negating words that count. The others are text.

import ./exceptions
import ./terms { Term }
import ./tokens { Token }

// A word that negates, unless an earlier negation reaches its term. `at` is its place in the term.
pub data Word { at: Size }

// Returns each term's word. One in an exception has none.
pub fn find_words(list: [Term], is_excepted: [Bool], phrase: Str) -> List<Word?> {
  List.filled_by(list.size, at => if is_excepted[at] { none } else { word_in(list[at], phrase) })
}

fn word_in(term: Term, phrase: Str) -> Word? {
  counts = term.tokens[0].symbol is :word(:negates) and is_item(term.tokens[1..], phrase)
  if counts { Word { at: 0 } } else { none }
}

pub fn is_negating(token: Token) -> Bool { token.symbol is :word(:negates) }

// Whether what follows a negating word is an item. It isn't in "no (or maybe)".
fn is_item(rest: [Token], phrase: Str) -> Bool {
  continues_list = rest is [only]
    and only.symbol is :brackets(inside)
    and terms.split(inside, phrase, follows_item: true).first()?.link.kind is not none
  not rest.is_empty() and not continues_list and not is_blank(rest, phrase)
}

// Whether a term's tokens name nothing, as "etc.", "()" and "(except figs)" don't.
pub fn is_blank(tokens: [Token], phrase: Str) -> Bool {
  [first, ..] = tokens else return true
  :brackets(inside) = first.symbol else return first.symbol is :word(:trails_off(_))
  if tokens is [_, last] and last.symbol is :brackets(details) {
    return terms.has_list(details, phrase)
      and is_blank(tokens[..1], phrase)
      and is_blank_list(terms.split(details, phrase, follows_item: true), phrase)
  }

  tokens.size == 1 and is_blank_list(terms.split(inside, phrase, follows_item: false), phrase)
}

fn is_blank_list(list: [Term], phrase: Str) -> Bool {
  for at, is_excepted in exceptions.find_excepted(list, phrase) {
    if not is_excepted and not is_blank(list[at].tokens, phrase) { return false }
  }

  true
}
