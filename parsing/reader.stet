// Builds one reading of a phrase from its tokens.

import ./chain { Operand }
import ./choices { Choices }
import ./series
import ./terms
import ./tokens { Token }
import ./tree { Item, Node, Span }

pub fn read_list(phrase: Str, tokens: [Token], edit choices: Choices) -> Node {
  operands = terms.split(tokens)
    .map(term => Operand { link: term.link, node: read_item(phrase, term.tokens) })

  series.group(operands, edit choices)
}

fn read_item(phrase: Str, tokens: [Token]) -> Node {
  span = Span { start: tokens[0].span.start, end: tokens[tokens.size - 1].span.end }
  Node { content: :item(Item { text: phrase[span.start..span.end], span }) }
}
