// Finds what a list's exceptions and negations reach, without building its tree. breaks.stet asks
// this of a list before it decides where its lines end.

import ./exceptions
import ./negations
import ./reach
import ./terms { Term }
import ./tokens { Source, Token, any_except_or_no }

// Where a term stands, when each negation reaches as far as it can.
pub data Place {
  // The offset of its item. An aside goes with the item before it.
  start: Size,
  // An offset after which the next word for "except" or "no" is the one that reaches this term. The
  // later clauses of an exception that runs to the end have none, since no break could end it
  // there.
  owner: Size?,
  // Whether it's in a negation that a rival ends before it.
  is_doubtful: Bool,
}

// `ruled_out` has an offset for each token that's ruled out, and for each pair of brackets that
// ends its term and may rule out something inside it.
pub type Trial { places: List<Place> = [], ruled_out: List<Size> = [] }

pub fn Trial.new(tokens: [Token], source: Source, follows_item: Bool) -> Trial {
  var list = negations.split(tokens, source.phrase, follows_item)
  excepted = exceptions.find_excepted(list, source.phrase)
  reach.mark(edit list, source, _ => 0)
  var trial = Trial {}, exception: Size? = none, negated = 0, longest = 0, shortest = 0
  for at, is_excepted in excepted {
    term = list[at]
    if term.begins_clause { exception = none }
    if term.begins_exception() { exception = list.get(at - 1)?.tokens.last()?.span.end else 0 }
    if term.negation is some(negation) {
      negated = term.tokens[negation.word].span.start
      longest = at + negation.size
      shortest = at + negation.least_size
    }

    trial.places.push(Place {
      start: term.tokens[term.aside_size()].span.start,
      owner: if is_excepted { exception } else if at < longest { negated } else { none },
      is_doubtful: not is_excepted and at >= shortest,
    })

    trial.add_ruled_out(term, is_reached: is_excepted or at < longest)
  }

  trial
}

fn Trial.add_ruled_out(edit self, term: Term, is_reached: Bool) {
  last = term.tokens[term.tokens.size - 1]
  if last.symbol is :brackets(inside) and any_except_or_no(inside) {
    @ruled_out.push(last.span.end - 1)
  }

  if not is_reached { return }
  for token in term.tokens[term.negation?.word else 0..] {
    if token.symbol is :text | :brackets(_) { @ruled_out.push(token.span.start) }
  }
}

// Returns the last place that begins before an offset.
pub fn Trial.place_before(self, offset: Size) -> Place? {
  @places.get(@places.partition_point(place => place.start < offset) - 1)
}

pub fn Trial.rules_out_as_much_as(self, other: Trial) -> Bool {
  own = Set.of(@ruled_out)
  other.ruled_out.all(offset => own.has(offset))
}
