// Finds the exceptions and negations that get as far as a comma, a conjunction or a colon at a line
// break, as in "no nuts,\ndairy".
//
// Whether one does depends on how the whole list is read. So the list is first cut into terms as if
// every break that could be a space were one.

import ./exceptions
import ./negations
import ./reach
import ./terms { Term }
import ./tokens { Source, Token }
import ./unfinished

// What a list's exceptions and longest negations reach.
type Place {
  term: Term,
  is_excepted: Bool,
  // An offset after which the next word for "except" or "no" is the one that reaches this term. The
  // later clauses of an exception that runs to the end have none, since no break could end it
  // there.
  owner: Size?,
  // Whether it's in a negation that a rival ends before it.
  is_doubtful: Bool,
}

// Says which tokens are line breaks that are read as spaces.
pub fn find_spaces(tokens: [Token], source: Source, follows_item: Bool) -> List<Bool> {
  possible = List.filled_by(tokens.size, at => can_be_space(tokens, at, source.phrase))
  if not possible.has(true) { return possible }

  joined = unfinished.join(tokens, possible, source.phrase)
  places = survey(joined, source, follows_item)
  is_space = List.filled_by(tokens.size, at => possible[at] and is_reached(tokens[..at], places))
  if is_space == possible { return is_space }

  // Another break can still undo a negation, by parting a pair or an aside, as in "burger (no
  // onions) or,\nfailing that, fries". If so, the list is read as it would be unbroken.
  divided = unfinished.join(tokens, is_space, source.phrase)
  kept = Set.of(find_ruled_out(survey(divided, source, follows_item)))
  if find_ruled_out(places).all(offset => kept.has(offset)) { is_space } else { possible }
}

// Returns the positions of the words that reach a colon at the end of a line, as "except" does in
// "anything except these:\nnuts".
pub fn find_running_on(tokens: [Token], source: Source, follows_item: Bool) -> List<Size> {
  first = tokens.find_where(is_ruling_word) else return []
  var colons = List<Size>()
  for at in first + 1..tokens.size {
    if is_last_colon(tokens, at, source.phrase) { colons.push(at) }
  }

  if colons.is_empty() { return [] }

  possible = List.filled_by(tokens.size, at => can_be_space(tokens, at, source.phrase))
  joined = unfinished.join(tokens, possible, source.phrase)
  places = survey(joined, source, follows_item)
  var owners = colons.filter_map(at => {
    place = try place_before(places, tokens[at].span.end)

    // In "no nuts, tea without:\nmilk", the colon is the second word's in one of the rivals.
    is_own = place.is_doubtful and tokens[at].symbol is :word(:negates_after_item)
    if is_own { none } else { place.owner }
  })

  owners.dedup()
  owners.map(offset => {
    start = tokens.partition_point(token => token.span.start < offset)
    start + (tokens[start..].find_where(is_ruling_word) else panic("a word begins each one"))
  })
}

// Whether a token ends its line with a colon, other than that of "except:".
fn is_last_colon(tokens: [Token], at: Size, phrase: Str) -> Bool {
  token = tokens[at]
  has_colon = token.has_colon or phrase[token.span.start..token.span.end] == ":"
  has_colon and token.exception is none and tokens.get(at + 1)?.is_line_break() == true
}

// Whether a token is a line break after a comma, or beside a conjunction that may join across it.
pub fn can_be_space(tokens: [Token], at: Size, phrase: Str) -> Bool {
  if at == 0 or not tokens[at].is_line_break() { return false }
  before = tokens[at - 1]
  if before.symbol is :comma { return true }
  if before.symbol is :word(:joins(_)) and not terms.is_in_capitals(before, phrase) { return true }

  next = tokens.get(at + 1) else return false
  if next.symbol is :word(:trails_off(kind)) { return kind is not none }
  if next.symbol is not :word(:joins(_)) { return false }
  after = tokens[at + 2..].first_where(token => not token.is_line_break()) else return false
  unfinished.begins_item(after)
    or (after.symbol is not :semicolon and not terms.is_in_capitals(next, phrase))
}

// Whether the last item of these tokens is in an exception or a negation. An "except" with just a
// comma after it doesn't count, since it takes more lines than a space would give it.
fn is_reached(line: [Token], places: [Place]) -> Bool {
  last = line[line.size - 1]
  if last.symbol is :comma and line.get(line.size - 2)?.exception is not none { return false }
  end = if last.symbol is :word(:joins(_)) { last.span.start } else { last.span.end }
  place_before(places, end)?.owner is not none
}

fn survey(tokens: [Token], source: Source, follows_item: Bool) -> List<Place> {
  var list = negations.split(tokens, source.phrase, follows_item)
  reach.mark(edit list, source, _ => 0)
  var places = List<Place>(), exception: Size? = none, negated = 0, longest = 0, shortest = 0
  for at, is_excepted in exceptions.find_excepted(list, source.phrase) {
    term = list[at]
    if term.begins_clause { exception = none }
    if term.begins_exception() { exception = list.get(at - 1)?.tokens.last()?.span.end else 0 }
    if term.negation is some(negation) {
      negated = term.tokens[negation.word].span.start
      longest = at + negation.size
      shortest = at + negation.least_size
    }

    owner = if is_excepted { exception } else if at < longest { negated } else { none }
    places.push(Place { term, is_excepted, owner, is_doubtful: not is_excepted and at >= shortest })
  }

  places
}

// Returns the last place that begins before an offset. An aside goes with the item before it.
fn place_before(places: [Place], offset: Size) -> Place? {
  count =
    places.partition_point(place => place.term.tokens[place.term.aside_size()].span.start < offset)
  places.get(count - 1)
}

// Returns an offset for each token that's ruled out, and for each pair of brackets that ends its
// term and may rule out something inside it.
fn find_ruled_out(places: [Place]) -> List<Size> {
  var found = List<Size>()
  for place in places {
    tokens = place.term.tokens
    last = tokens[tokens.size - 1]
    if last.symbol is :brackets(inside) and may_rule_out(inside) { found.push(last.span.end - 1) }
    if not place.is_excepted and place.owner is none { continue }
    for token in tokens[place.term.negation?.word else 0..] {
      if token.symbol is :text | :brackets(_) { found.push(token.span.start) }
    }
  }

  found
}

// Whether there's a word for "except" or "no" among these tokens, even in brackets.
pub fn may_rule_out(tokens: [Token]) -> Bool {
  // allow(may-not-terminate): each round goes inside brackets, which the scanner limits.
  tokens.any(token => match token.symbol {
    :brackets(inside) => may_rule_out(inside)
    else => is_ruling_word(token)
  })
}

pub fn is_ruling_word(token: Token) -> Bool {
  token.exception is not none or negations.is_negating(token)
}
