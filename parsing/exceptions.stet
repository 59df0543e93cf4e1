// Decides how far an exception such as "except apples and pears" runs, and so where a clause ends.

import ./hyphens
import ./terms { Term, any_holds }
import ./tree { Span }

// One exception's terms, by their positions in its clause. One that comes after one that stands
// apart is inside it, and stands apart too.
pub data Extent { start: Size, end: Size, stands_apart: Bool }

// Returns the position just past the clause that begins at `start`. The semicolons in a negation,
// or in an exception that runs to the end, are its own.
pub fn clause_end(list: [Term], start: Size) -> Size {
  require start < list.size
  claim start < result <= list.size

  var negated_to = 0
  for at in start..list.size {
    if at > start and at >= negated_to and list[at].begins_clause { return at }
    if list[at].excepts_rest() { break }
    if list[at].negation is some(negation) { negated_to = at + negation.size }
  }

  list.size
}

// Returns the exceptions that follow each other from `start`, with no item of the list between
// them.
pub fn row_at(clause: [Term], start: Size, phrase: Str) -> List<Extent> {
  // They leave out no term from `start` to the last one's end.
  claim if result.last() is some(last) {
    start < last.end <= clause.size and are_covered(start, last.end, result)
  }

  var row = List<Extent>(), at = start, are_alike = true, stands_apart = false
  while at < clause.size and clause[at].begins_exception() {
    invariant if row.last() is some(last) {
      last.end == at and start < at <= clause.size
    } else {
      at == start
    }

    are_alike = are_alike and have_same_word(clause[start], clause[at])
    stands_apart = stands_apart or clause[at].stands_apart
    end = end_of(clause, at, follows_item: start > 0, are_alike, phrase)
    row.push(Extent { start: at, end, stands_apart })
    at = end
  }

  row
}

spec fn are_covered(start: Int, end: Int, row: [Extent]) -> Bool {
  every at in start..end {
    any extent in row { extent.start <= at < extent.end }
  }
}

// Returns the position just past the exception that begins at `start`. It runs to the end of its
// clause unless something shows that the list resumes, since leaving out too much does less harm
// than including what was ruled out. `follows_item` says that the list has an item earlier in the
// clause, and `are_alike` that any other exceptions since the last one have the same joining word
// as this one.
fn end_of(clause: [Term], start: Size, follows_item: Bool, are_alike: Bool, phrase: Str) -> Size {
  require start < clause.size
  claim start < result <= clause.size

  // One that runs to the end does, and any other stops at the next exception, at a negation that
  // ends it, or where it has been found to end. If it stops sooner, there was a list before it, and
  // either commas set it off or the item at which it stops has an exception of its own, with the
  // same joining word.
  claim if clause[start].excepts_rest() {
    result == clause.size
  } else {
    every term in clause[start + 1..result] {
      not term.begins_exception() and not term.ends_exception and not term.follows_exception
    }
  }

  claim if clause.get(result) is some(resumed) and not resumed.begins_exception() {
    is_set_off = clause[start].link.has_punctuation
      and resumed.link.has_punctuation
      and resumed.link.kind is not none
      and every term in clause[start + 1..result] { not term.link.has_punctuation }
    has_own = clause.get(result + 1) is some(next)
      and next.begins_exception()
      and next.link.kind is none
      and not next.link.has_punctuation
      and next.exception?.word == clause[start].exception?.word
      and are_alike
    resumed.ends_exception
      or resumed.follows_exception
      or (follows_item and (is_set_off or has_own))
  }

  if clause[start].excepts_rest() { return clause.size }

  rest = clause[start + 1..]
  inside = rest[..rest.find_where(stops_exception) else rest.size]
  end = start + 1 + inside.size

  // In "anything but nuts and dairy other than butter", there's no list to resume.
  if not follows_item { return end }

  // Commas set it off, as in "weekdays, except holidays, and Saturdays".
  if has_comma(clause[start]) and inside.find_where(has_comma) is some(at) {
    next = start + 1 + at
    has_conjunction = clause[next].link.kind is not none
    if has_conjunction and stands_alone(clause[next], after: clause[start..next], phrase) {
      return next
    }
  }

  // A later item has an exception of its own, as in "fruit except figs, vegetables except leeks".
  // Another word, as in "except nuts, dairy other than butter", makes an exception to this one.
  if clause.get(end) is some(next)
      and next.begins_exception()
      and next.link.is_absent()
      and not inside.is_empty() {
    if not (are_alike and have_same_word(clause[start], next)) { return end }
    if stands_alone(clause[end - 1], after: clause[start..end - 1], phrase) { return end - 1 }
  }

  end
}

// Says which of a list's terms are in an exception. Its negations mustn't have been marked yet.
pub fn find_excepted(list: [Term], phrase: Str) -> List<Bool> {
  var is_excepted = List.filled(list.size, true), start = 0
  while start < list.size {
    clause = list[start..clause_end(list, start)]
    var at = 0
    while at < clause.size {
      if clause[at].begins_exception() {
        row = row_at(clause, at, phrase)
        at = row[row.size - 1].end
      } else {
        is_excepted[start + at] = false
        at += 1
      }
    }

    start += clause.size
  }

  is_excepted
}

// Sorts the terms of an exception that runs to the end into lists: its own, and then one for each
// exception inside it. After a semicolon, the last one that runs to the end goes on. A list that's
// inside one that stands apart does too, and its first term says so.
pub fn divide(excepted: [Term]) -> List<List<Term>> {
  claim every part: Span {
    if any_holds(excepted, part) {
      any list in result { any_holds(list, part) }
    }
  }

  var lists: List<List<Term>> = [[]], outer = 0, current = 0
  for at, term in excepted {
    if term.begins_clause { current = outer }
    stands_apart = term.stands_apart or lists[current].first()?.stands_apart == true
    if at > 0 and term.begins_exception() {
      current = lists.size
      lists.push([])
      if term.excepts_rest() { outer = current }
    }

    lists[current].push(Term { ..term, exception: none, stands_apart })
  }

  lists
}

fn have_same_word(first: Term, second: Term) -> Bool {
  first.exception?.word == second.exception?.word
}

fn stops_exception(term: Term) -> Bool {
  term.begins_exception() or term.ends_exception or term.follows_exception
}

fn has_comma(term: Term) -> Bool { term.link.has_punctuation }

// Whether a term is an item that makes sense without those before it. The last ones in "both figs
// and dates" and "pre- and post-sale" don't.
fn stands_alone(term: Term, after: [Term], phrase: Str) -> Bool {
  if term.trails_off() { return false }
  if hyphens.may_share(after[after.size - 1].text(phrase), term.text(phrase)) { return false }

  kind = term.link.kind else return true
  unpaired = after[after.find_last_where(earlier => earlier.link.kind == kind) else 0..]
  not unpaired.any(earlier => earlier.opener()?.kind == kind)
}
