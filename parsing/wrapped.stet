// Finds the line breaks that only wrap an exception or a negation, as in "no nuts,\ndairy".
//
// Whether one gets as far as a break depends on how the whole list is read. So the list is first
// cut into terms as if every break that could be a space were one.

import ./exceptions
import ./negations
import ./reach
import ./terms { Term }
import ./tokens { Source, Token }
import ./unfinished

// What a list's exceptions and longest negations reach. `owner` is the term that begins the one
// that this term is in. The later clauses of an exception that runs to the end have none, since no
// break could end it there.
type Place { term: Term, is_excepted: Bool, owner: Size? }

// Says which tokens are line breaks that are read as spaces.
pub fn find_spaces(tokens: [Token], source: Source, follows_item: Bool) -> List<Bool> {
  possible = List.filled_by(tokens.size, at => can_be_space(tokens, at, source.phrase))
  if not possible.has(true) { return possible }

  joined = unfinished.join(tokens, possible, source.phrase)
  places = survey(joined, source, follows_item)
  is_space = List.filled_by(tokens.size, at => possible[at] and is_reached(tokens[..at], places))
  if is_space == possible { return is_space }

  // Another break can still undo a negation, by parting a pair or an aside, as in "burger (no
  // onions) or,\nfailing that, fries". If so, the list is read as it would be unbroken.
  divided = unfinished.join(tokens, is_space, source.phrase)
  kept = Set.of(find_ruled_out(survey(divided, source, follows_item)))
  if find_ruled_out(places).all(offset => kept.has(offset)) { is_space } else { possible }
}

// Whether a token is a line break after a comma, or beside a conjunction that may join across it.
fn can_be_space(tokens: [Token], at: Size, phrase: Str) -> Bool {
  if at == 0 or not tokens[at].is_line_break() { return false }
  before = tokens[at - 1]
  if before.symbol is :comma { return true }
  if before.symbol is :word(:joins(_)) and not terms.is_in_capitals(before, phrase) { return true }

  next = tokens.get(at + 1) else return false
  if next.symbol is :word(:trails_off(kind)) { return kind is not none }
  if next.symbol is not :word(:joins(_)) { return false }
  after = tokens[at + 2..].first_where(token => not token.is_line_break()) else return false
  unfinished.begins_item(after)
    or (after.symbol is not :semicolon and not terms.is_in_capitals(next, phrase))
}

// Whether the last item of these tokens is in an exception or a negation. An "except" with just a
// comma after it doesn't count, since it takes more lines than a space would give it.
fn is_reached(line: [Token], places: [Place]) -> Bool {
  last = line[line.size - 1]
  if last.symbol is :comma and line.get(line.size - 2)?.exception is not none { return false }
  end = if last.symbol is :word(:joins(_)) { last.span.start } else { last.span.end }
  place_before(places, end)?.owner is not none
}

fn survey(tokens: [Token], source: Source, follows_item: Bool) -> List<Place> {
  var list = negations.split(tokens, source.phrase, follows_item)
  reach.mark(edit list, source, _ => 0)
  var places = List<Place>(), exception: Size? = none, negated = 0, negated_to = 0
  for at, is_excepted in exceptions.find_excepted(list, source.phrase) {
    term = list[at]
    if term.begins_clause { exception = none }
    if term.begins_exception() { exception = at }
    if term.negation is some(negation) {
      negated = at
      negated_to = at + negation.size
    }

    owner = if is_excepted { exception } else if at < negated_to { negated } else { none }
    places.push(Place { term, is_excepted, owner })
  }

  places
}

// Returns the last place that begins before an offset. An aside goes with the item before it.
fn place_before(places: [Place], offset: Size) -> Place? {
  count =
    places.partition_point(place => place.term.tokens[place.term.aside_size()].span.start < offset)
  places.get(count - 1)
}

// Returns an offset for each token that's ruled out, and for each pair of brackets that ends its
// term and may rule out something inside it.
fn find_ruled_out(places: [Place]) -> List<Size> {
  var found = List<Size>()
  for place in places {
    tokens = place.term.tokens
    last = tokens[tokens.size - 1]
    if last.symbol is :brackets(inside) and may_rule_out(inside) { found.push(last.span.end - 1) }
    if not place.is_excepted and place.owner is none { continue }
    for token in tokens[place.term.negation?.word else 0..] {
      if token.symbol is :text | :brackets(_) { found.push(token.span.start) }
    }
  }

  found
}

// Whether there's a word for "except" or "no" among these tokens, even in brackets.
pub fn may_rule_out(tokens: [Token]) -> Bool {
  // allow(may-not-terminate): each round goes inside brackets, which the scanner limits.
  tokens.any(token => match token.symbol {
    :brackets(inside) => may_rule_out(inside)
    else => token.exception is not none or negations.is_negating(token)
  })
}
