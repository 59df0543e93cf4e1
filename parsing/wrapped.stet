// Finds the exceptions and negations that get as far as a comma, a conjunction or a colon at a line
// break, as in "no nuts,\ndairy".
//
// Whether one does depends on how the whole list is read. So the list is first cut into terms as if
// every break that could be a space were one.

import ./tokens { Source, Token }
import ./trial { Trial }
import ./unfinished

// Says which tokens are line breaks that are read as spaces.
pub fn find_spaces(tokens: [Token], source: Source, follows_item: Bool) -> List<Bool> {
  possible = List.filled_by(tokens.size, at => can_be_space(tokens, at, source.phrase))
  if not possible.has(true) { return possible }

  unbroken = try_reading(tokens, possible, source, follows_item)
  is_space = List.filled_by(tokens.size, at => possible[at] and is_reached(tokens[..at], unbroken))
  if is_space == possible { return is_space }

  // Another break can still undo a negation, by parting a pair or an aside, as in "burger (no
  // onions) or,\nfailing that, fries". If so, the list is read as it would be unbroken.
  divided = try_reading(tokens, is_space, source, follows_item)
  if divided.rules_out_as_much_as(unbroken) { is_space } else { possible }
}

fn try_reading(tokens: [Token], is_space: [Bool], source: Source, follows_item: Bool) -> Trial {
  Trial.new(unfinished.join(tokens, is_space, source.phrase), source, follows_item)
}

// Returns the positions of the words that reach a colon at the end of a line, as "except" does in
// "anything except these:\nnuts".
pub fn find_running_on(tokens: [Token], source: Source, follows_item: Bool) -> List<Size> {
  first = tokens.find_where(Token.is_except_or_no) else return []
  var colons = List<Size>()
  for at in first + 1..tokens.size {
    if is_last_colon(tokens, at, source.phrase) { colons.push(at) }
  }

  if colons.is_empty() { return [] }

  possible = List.filled_by(tokens.size, at => can_be_space(tokens, at, source.phrase))
  unbroken = try_reading(tokens, possible, source, follows_item)
  var owners = colons.filter_map(at => {
    place = try unbroken.place_before(tokens[at].span.end)

    // In "no nuts, tea without:\nmilk", the colon is the second word's in one of the rivals.
    is_own = place.is_doubtful and tokens[at].symbol is :word(:negates_after_item)
    if is_own { none } else { place.owner }
  })

  owners.dedup()
  owners.map(offset => {
    start = tokens.partition_point(token => token.span.start < offset)
    start + (tokens[start..].find_where(Token.is_except_or_no) else panic("a word begins each one"))
  })
}

// Whether a token ends its line with a colon, other than that of "except:".
fn is_last_colon(tokens: [Token], at: Size, phrase: Str) -> Bool {
  token = tokens[at]
  has_colon = token.has_colon or phrase[token.span.start..token.span.end] == ":"
  has_colon and token.exception is none and tokens.get(at + 1)?.is_line_break() == true
}

// Whether a token is a line break after a comma, or beside a conjunction that may join across it.
pub fn can_be_space(tokens: [Token], at: Size, phrase: Str) -> Bool {
  if at == 0 or not tokens[at].is_line_break() { return false }
  before = tokens[at - 1]
  if before.symbol is :comma { return true }
  if before.symbol is :word(:joins(_)) and not before.is_in_capitals(phrase) { return true }

  next = tokens.get(at + 1) else return false
  if next.symbol is :word(:trails_off(kind)) { return kind is not none }
  if next.symbol is not :word(:joins(_)) { return false }
  after = tokens[at + 2..].first_where(token => not token.is_line_break()) else return false
  unfinished.begins_item(after)
    or (after.symbol is not :semicolon and not next.is_in_capitals(phrase))
}

// Whether the last item of these tokens is in an exception or a negation. An "except" with just a
// comma after it doesn't count, since it takes more lines than a space would give it.
fn is_reached(line: [Token], unbroken: Trial) -> Bool {
  last = line[line.size - 1]
  if last.symbol is :comma and line.get(line.size - 2)?.exception is not none { return false }
  end = if last.symbol is :word(:joins(_)) { last.span.start } else { last.span.end }
  unbroken.place_before(end)?.owner is not none
}
