// Decides which node each exception belongs to.

import ./apart
import ./chain { Operand, any_keeps }
import ./tree { Node, Span, holders }

// What has been read of a clause. `notes` has the exceptions that belong to the whole of it.
pub type Clause {
  operands: List<Operand> = [],
  notes: Node,
  ends_in_negation: Bool = false,
  items_have_own: Bool = false,
}
  claim @notes.is_empty()

pub spec fn Clause.keeps(self, part: Span) -> Bool {
  any_keeps(@operands, part) or holders(@notes, part) > 0
}

pub fn Clause.new() -> Clause { Clause { notes: Node.empty() } }

pub fn Clause.add(edit self, take operand: Operand, is_negation: Bool) {
  @operands.push(operand)
  @ends_in_negation = is_negation
}

// Places the exceptions that come next. Right after a none-of group they're its own, unless they
// stand apart. If the list goes on after them, they belong to the item before. At the end they
// belong to the whole clause, unless earlier items have their own.
pub fn Clause.place(edit self, take excepted: List<Node>, goes_on: Bool) {
  claim every part: Span {
    is_held = (old excepted).sum(exception => holders(exception, part)) > 0
    if is_held or (old self).keeps(part) { @keeps(part) }
  }

  edit last = @operands.get(@operands.size - 1) else return @notes.exceptions.append(excepted)
  if @ends_in_negation {
    except_negated(edit last.node, apart.take_unmarked(edit excepted))
  }

  if goes_on { @items_have_own = true }
  if @items_have_own {
    last.node.exceptions.append(excepted)
  } else {
    @notes.exceptions.append(excepted)
  }
}

// Returns the operands and the notes.
pub fn Clause.finish(take self) -> (List<Operand>, Node) { (take @operands, take @notes) }

// Gives exceptions to the none-of group that a node ends with, which is a detail or the node
// itself.
fn except_negated(edit node: Node, take excepted: List<Node>) {
  claim every part: Span {
    added = (old excepted).sum(exception => holders(exception, part))
    holders(node, part) == holders(old node, part) + added
      and node.held_by_notes(part) == (old node).held_by_notes(part) + added
  }

  claim node.content == old node.content

  if edit node.details.get(node.details.size - 1) is some(last) and last.content is :none_of(_) {
    last.exceptions.append(excepted)
  } else {
    node.exceptions.append(excepted)
  }
}
