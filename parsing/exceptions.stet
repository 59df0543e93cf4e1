// Decides how far an exception such as "except apples and pears" runs.

import ./terms { Term }

// Returns the position just past the exception that begins at `start`. It runs to the end of its
// clause unless something shows that the list resumes, since leaving out too much does less harm
// than including what was ruled out.
pub fn end_of(clause: [Term], start: Size) -> Size {
  require start < clause.size
  claim start < result <= clause.size

  rest = clause[start + 1..]
  inside = rest[..rest.find_where(term => term.begins_exception) else rest.size]

  // Commas set it off, as in "weekdays, except holidays, and Saturdays". Punctuation before
  // a clause's first term is a semicolon, and doesn't count.
  if start > 0 and has_comma(clause[start]) and inside.find_where(has_comma) is some(at) {
    if inside[at].link.kind is not none and not inside[at].trails_off() { return start + 1 + at }
  }

  // A later item has an exception of its own, as in "fruit except figs, vegetables except leeks".
  if rest.get(inside.size) is some(next) and next.link.is_absent() and not inside.is_empty() {
    return start + inside.size
  }

  start + 1 + inside.size
}

fn has_comma(term: Term) -> Bool { term.link.has_punctuation }
