// Builds one reading of a phrase from its tokens. placing.stet says where its exceptions end up.
//
// Each step claims that text which was within one token is still within one item. The scanner puts
// each name, passage and number's comma within a token, so together they show that none is split.

import ./borrowing
import ./chain { Link, Operand, any_keeps }
import ./choices { Choices }
import ./draft { Draft, DraftItem, holders, holders_among }
import ./exceptions { Extent }
import ./hyphens
import ./negations
import ./pairs
import ./placing { Clause }
import ./reach
import ./series
import ./terms { Negation, Term, any_holds }
import ./tokens { Source, Token, hold }
import ./tree { Node, Span }

// What a list is inside. Negating words count only where its items are wanted. The members of a
// none-of group have no grouping, but those of their details do.
type Scope = wanted | excepted | negated | negated_detail

pub fn read_phrase(source: Source, edit choices: Choices) -> Node {
  claim if succeeds {
    every part: Span {
      if hold(source.tokens, part) { tree.holders(result, part) > 0 }
    }
  }

  claim if succeeds { tree.borrowed(result) <= 100 * source.phrase.size }

  var list = read_tokens(source, source.tokens, :wanted, edit choices)
  placing.settle(edit list)
  var reading = draft.finish(list, source.phrase)
  borrowing.write_out(edit reading, source.phrase)
  reading
}

fn read_tokens(source: Source, tokens: [Token], scope: Scope, edit choices: Choices) -> Draft {
  claim if succeeds {
    every part: Span {
      if hold(tokens, part) { holders(result, part) > 0 }
    }
  }

  // allow(may-not-terminate): each round goes inside a pair of brackets, and the scanner limits
  // their depth.
  read_terms(source, split(source, tokens, scope, follows_item: false), scope, edit choices)
}

fn split(source: Source, tokens: [Token], scope: Scope, follows_item: Bool) -> List<Term> {
  from source, tokens
  claim every part: Span {
    if hold(tokens, part) { any_holds(result, part) }
  }

  if scope == :wanted { return negations.split(tokens, source.phrase, follows_item) }
  list = terms.split(tokens, source.phrase, follows_item)
  if scope == :excepted { return list }
  negations.split_at_nor(list, source.phrase, follows_item)
}

// Whether the tokens in an item's brackets hold more than plain text.
fn has_list(source: Source, tokens: [Token], scope: Scope) -> Bool {
  terms.has_list(tokens, source.phrase) or match scope {
    :wanted => negations.is_within(tokens, source.phrase, follows_item: true)
    :excepted => false
    :negated | :negated_detail =>
      tokens.find_where(negations.is_nor) is some(at) and at + 1 < tokens.size
  }
}

fn read_terms(source: Source, take list: List<Term>, scope: Scope, edit choices: Choices) -> Draft {
  claim if succeeds {
    every part: Span {
      if any_holds(old list, part) { holders(result, part) > 0 }
    }
  }

  if scope == :wanted { reach.mark(edit list, source, count => choices.pick(count)) }
  read_list(source, list, scope, edit choices)
}

// Each clause is finished before the clauses are joined, so no comma reaches past a semicolon.
fn read_list(source: Source, list: [Term], scope: Scope, edit choices: Choices) -> Draft {
  claim if succeeds {
    every part: Span {
      if any_holds(list, part) { holders(result, part) > 0 }
    }
  }

  var clauses = List<Operand>(), start = 0
  while start < list.size {
    invariant every part: Span {
      if any_holds(list[..start], part) { any_keeps(clauses, part) }
    }

    end = exceptions.clause_end(list, start)
    node = read_clause(source, list[start..end], scope, edit choices)
    clauses.push(Operand { link: list[start].link, node })
    start = end
  }

  gather(clauses).join(scope, edit choices)
}

fn read_clause(source: Source, clause: [Term], scope: Scope, edit choices: Choices) -> Draft {
  claim if succeeds {
    every part: Span {
      if any_holds(clause, part) { holders(result, part) > 0 }
    }
  }

  var so_far = Clause.new(), at = 0
  while at < clause.size {
    invariant every part: Span {
      if any_holds(clause[..at], part) { so_far.keeps(part) }
    }

    if clause[at].begins_exception() {
      row = exceptions.row_at(clause, at, source.phrase)
      at = row[row.size - 1].end
      so_far.place(read_row(source, clause, row, edit choices), goes_on: at < clause.size)
    } else if clause[at].negation is some(negation) {
      // allow(slow-guard): it looks at one or two tokens.
      operand = read_negation(source, clause[at..at + negation.size], negation, edit choices)
      so_far.add(operand, is_negation: true)
      at += negation.size
    } else {
      so_far.add(read_operand(source, clause[at], scope, edit choices), is_negation: false)
      at += 1
    }
  }

  (operands, notes) = so_far.finish()
  var node = join_terms(source, operands, scope, edit choices)
  node.add_notes(notes)
  node
}

fn read_row(source: Source, clause: [Term], row: [Extent], edit choices: Choices) -> List<Draft> {
  claim if succeeds {
    every part: Span {
      if is_in_row(clause, row, part) { holders_among(result, part) > 0 }
    }
  }

  var nodes = List<Draft>()
  for extent in row {
    nodes.append(
      read_exception(source, clause[extent.start..extent.end], extent.stands_apart, edit choices)
    )
  }

  nodes
}

spec fn is_in_row(clause: [Term], row: [Extent], part: Span) -> Bool {
  any extent in row {
    any at in extent.start..extent.end { at < clause.size and hold(clause[at].tokens, part) }
  }
}

// Any exceptions inside this one come back beside it, so that none of them lets an item back in.
fn read_exception(
  source: Source,
  excepted: [Term],
  stands_apart: Bool,
  edit choices: Choices,
) -> List<Draft> {
  claim if succeeds {
    every part: Span {
      if any_holds(excepted, part) { result.sum(node => holders(node, part)) > 0 }
    }
  }

  if excepted[0].excepts_rest() {
    lists = exceptions.divide(excepted)
    nodes = lists.map(list => {
      var node = read_list(source, list, :excepted, edit choices)
      node.stands_apart = stands_apart or list[0].stands_apart
      node
    })

    prove every part: Span {
      every at, list in lists {
        if any_holds(list, part) { holders(nodes[at], part) > 0 }
      }
    }

    return nodes
  }

  operands = excepted.map(term => read_operand(source, term, :excepted, edit choices))
  var node = join_terms(source, operands, :excepted, edit choices)
  node.stands_apart = stands_apart
  [node]
}

// `reached` begins with the term that has the negating word.
fn read_negation(
  source: Source,
  reached: [Term],
  negation: Negation,
  edit choices: Choices,
) -> Operand {
  // Only the negating word is dropped, with any opening word or aside's comma before it.
  require negation.subject <= negation.word < reached[0].tokens.size
  require every at in negation.subject..=negation.word {
    reached[0].tokens[at].symbol is :word(_) | :comma
  }

  claim if succeeds {
    every part: Span {
      if any_holds(reached, part) { result.keeps(part) }
    }
  }

  first = reached[0]
  subject = first.tokens[..negation.subject]
  var node = if subject.is_empty() {
    Draft.empty()
  } else {
    read_term(source, subject, :wanted, edit choices)
  }

  members = negations.members(reached, negation.word, source.phrase)
  list = read_list(source, members, :negated, edit choices)
  var apart = List<Draft>()
  add_details(edit node, placing.negate(list, reached[1..].any(Term.begins_exception), edit apart))
  node.exceptions.append(apart)
  Operand { link: first.link, node, opener: first.opener() }
}

fn read_operand(source: Source, term: Term, scope: Scope, edit choices: Choices) -> Operand {
  claim if succeeds {
    every part: Span {
      if hold(term.tokens, part) { result.keeps(part) }
    }
  }

  var node = if term.trails_off() {
    Draft { ..Draft.empty(), trails_off: term.tokens[0].span }
  } else {
    read_term(source, term.tokens, scope, edit choices)
  }

  // No exception stands apart in a negated item's brackets.
  if scope == :negated { placing.keep_in_place(edit node) }
  Operand { link: term.link, node, opener: term.opener() }
}

fn join_terms(
  source: Source,
  take operands: List<Operand>,
  scope: Scope,
  edit choices: Choices,
) -> Draft {
  claim if succeeds {
    every part: Span {
      if any_keeps(old operands, part) { holders(result, part) > 0 }
    }
  }

  var list = gather(operands)
  _ = pairs.settle(edit list.members)
  hyphens.restore(edit list.members, source)
  list.join(scope, edit choices)
}

// An operand that names nothing, such as "etc.", is a note on the list and not a member of it.
type Gathered { members: List<Operand>, notes: Draft }
  claim @notes.is_empty()

spec fn Gathered.keeps(self, part: Span) -> Bool {
  any_keeps(@members, part) or holders(@notes, part) > 0
}

fn gather(take operands: List<Operand>) -> Gathered {
  claim every part: Span {
    if any_keeps(old operands, part) { result.keeps(part) }
  }

  if not operands.any(operand => operand.node.is_empty()) {
    return Gathered { members: operands, notes: Draft.empty() }
  }

  var members = List<Operand>(), notes = Draft.empty()
  for operand in take operands {
    if not operand.node.is_empty() {
      members.push(operand)
      continue
    }

    // Its conjunction may still say what the commas mean. In "red, blue, or similar", it does.
    if edit members.get(members.size - 1) is some(last) {
      if operand.link.has_punctuation and last.link.kind is none {
        last.link.kind = operand.link.kind
      } else {
        last.ending = last.ending else operand.link.kind
      }
    }

    notes.add_notes(take operand.node)
  }

  Gathered { members, notes }
}

fn Gathered.join(take self, scope: Scope, edit choices: Choices) -> Draft {
  claim if succeeds {
    every part: Span {
      if (old self).keeps(part) { holders(result, part) > 0 }
    }
  }

  // A none-of group is flat, so rival groupings of its members would all come out the same.
  var node = if scope == :negated and @members.size > 1 {
    var members = List<Draft>()
    for operand in take @members { members.push(take operand.node) }
    Draft.unstated(members)
  } else {
    series.group(take @members, edit choices)
  }

  node.add_notes(take @notes)
  node
}

// Brackets are looked into if they're the whole term, or if they end it and hold a list or a
// negation. Others are part of the item's text, as in "item(s)" and "juice (apple or pear) in
// cartons".
fn read_term(source: Source, tokens: [Token], scope: Scope, edit choices: Choices) -> Draft {
  claim if succeeds {
    every part: Span {
      if hold(tokens, part) { holders(result, part) > 0 }
    }
  }

  head = tokens[..tokens.size - 1]
  :brackets(inside) = tokens[head.size].symbol else return read_item(tokens)
  if head.is_empty() { return read_tokens(source, inside, scope, edit choices) }
  if not has_list(source, inside, scope) { return read_item(tokens) }

  // Only the last brackets are looked into, so that a row of them doesn't deepen the tree.
  text = [Token { symbol: :text, span: span_of(head) }]
  subject = if head.size == 1 { head } else { text[..] }
  var list = split(source, inside, scope, follows_item: true)

  // "Tea (or coffee)" is read as "(tea, or coffee)".
  if edit list.get(0) is some(first) and first.link.kind is not none {
    first.link.has_punctuation = true
    list.insert(0, Term { link: Link {}, tokens: subject })
    return read_terms(source, list, scope, edit choices)
  }

  var node = read_term(source, subject, scope, edit choices)
  is_opener = head is [only] and only.symbol is :word(:opens(_))
  are_details = not is_opener and not node.is_empty()
  inner: Scope = if scope == :negated and are_details { :negated_detail } else { scope }
  var details = read_terms(source, list, inner, edit choices)
  if is_opener and not details.is_empty() { return details }

  if node.content is :none_of(_) { placing.keep_in_place(edit details) }
  add_details(edit node, details)
  node
}

// Details with no item before them take its place.
fn add_details(edit node: Draft, take details: Draft) {
  claim every part: Span {
    holders(node, part) == holders(old node, part) + holders(old details, part)
  }

  if node.is_empty() { swap(edit node, edit details) }
  if details.is_empty() { node.add_notes(details) } else { node.details.push(details) }
}

fn read_item(tokens: [Token]) -> Draft {
  claim every part: Span {
    if hold(tokens, part) { holders(result, part) > 0 }
  }

  Draft { content: :item(DraftItem { span: span_of(tokens) }) }
}

fn span_of(tokens: [Token]) -> Span {
  Span { start: tokens[0].span.start, end: tokens[tokens.size - 1].span.end }
}
