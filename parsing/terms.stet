// Cuts a list's tokens into terms, each of which will be one item.

import ./chain { Link }
import ./tokens { Token }

// A term has at least one token, and `link` is what came before it. Semicolons divide a list into
// clauses.
pub data Term { link: Link, begins_clause: Bool, tokens: [Token] }

// What the next token begins, as seen from the one before it.
type Ahead = nothing | item

// Whether the tokens of a pair of brackets hold more than plain text.
pub fn has_list(tokens: [Token]) -> Bool {
  find_joining(tokens, follows_item: true).has(true)
    or tokens.any(token => token.symbol is :brackets(inside) and has_list(inside))
}

// `follows_item` says that the list may begin with a conjunction, as it does in "tea (or coffee)".
pub fn split(tokens: [Token], follows_item: Bool) -> List<Term> {
  is_joining = find_joining(tokens, follows_item)
  var terms = List<Term>(), link = Link {}, begins_clause = false, start = 0
  for at, token in tokens {
    if not is_joining[at] { continue }
    if start < at {
      terms.push(Term { link, begins_clause, tokens: tokens[start..at] })
      link = Link {}
      begins_clause = false
    }

    start = at + 1
    match token.symbol {
      :comma => link.has_punctuation = true
      :semicolon => {
        link.has_punctuation = true
        begins_clause = true
      }
      :word(:joins(kind)) => link.kind = kind
      :text | :brackets(_) => panic("text and brackets are always part of a term")
    }
  }

  if start < tokens.size {
    terms.push(Term { link, begins_clause, tokens: tokens[start..] })
  }

  terms
}

// Says which tokens come between terms. A joining word with nothing to join is part of a term, so
// that Oregon isn't lost from "WA and OR".
fn find_joining(tokens: [Token], follows_item: Bool) -> List<Bool> {
  first = tokens.find_where(token => token.symbol is not :comma | :semicolon) else tokens.size
  var is_joining = List.filled(tokens.size, false), ahead = Ahead.nothing
  for at, token in reverse tokens {
    is_joining[at] = match token.symbol {
      :text | :brackets(_) => false
      :comma | :semicolon => true
      :word(:joins(_)) => (follows_item or at > first) and ahead != :nothing
    }

    ahead = if is_joining[at] { :nothing } else { :item }
  }

  is_joining
}
