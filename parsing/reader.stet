// Builds one reading of a phrase from its tokens.

import ./chain { Operand }
import ./choices { Choices }
import ./series
import ./terms { Term }
import ./tokens { Token }
import ./tree { Item, Node, Span }

pub fn read_tokens(phrase: Str, tokens: [Token], edit choices: Choices) -> Node {
  read_list(phrase, terms.split(tokens), edit choices)
}

// Each clause is finished before the clauses are joined, so no comma reaches past a semicolon.
fn read_list(phrase: Str, list: [Term], edit choices: Choices) -> Node {
  var clauses = List<Operand>(), start = 0
  for end in 1..=list.size {
    if end < list.size and not list[end].begins_clause { continue }
    node = read_clause(phrase, list[start..end], edit choices)
    clauses.push(Operand { link: list[start].link, node })
    start = end
  }

  series.group(clauses, edit choices)
}

fn read_clause(phrase: Str, clause: [Term], edit choices: Choices) -> Node {
  operands = clause.map(term => Operand { link: term.link, node: read_item(phrase, term.tokens) })
  series.group(operands, edit choices)
}

fn read_item(phrase: Str, tokens: [Token]) -> Node {
  span = Span { start: tokens[0].span.start, end: tokens[tokens.size - 1].span.end }
  Node { content: :item(Item { text: phrase[span.start..span.end], span }) }
}
