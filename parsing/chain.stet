// Groups a chain of operands whose links are equally strong, as in "a and b or c".
//
// The tree grows from left to right. Each link chooses how much of what came before is its left
// side: the last operand, or the last few members of an unfinished group of the other kind. Every
// grouping comes from exactly one series of such choices, so there are no repeats or dead ends.

import ./choices { Choices }
import ./tree { Group, Kind, Node }

// What joins an operand to the one before it. It has no kind if it's only punctuation.
pub data Link { kind: Kind? = none }

// The first operand's link is ignored.
pub data Operand { link: Link, node: Node }

// A group that's still waiting for its last member.
type OpenGroup { kind: Kind, is_stated: Bool, members: List<Node> }

// The groups in `open` alternate in kind. Each is the last member of the one before it, and `last`
// is the last member of the innermost.
type Builder { open: List<OpenGroup>, last: Node }

// Where a link's left side begins: at the last operand, or at a member of an open group.
type Cut = last | member(Size, Size)

pub fn group(take operands: List<Operand>, edit choices: Choices) -> Node {
  var builder = Builder { open: [], last: Node.empty() }
  for index, operand in take operands {
    if index > 0 {
      kind = operand.link.kind else Kind.all_of
      builder.cut_at(builder.choose_cut(kind, edit choices))
      builder.join(kind, is_stated: operand.link.kind is not none)
    }

    builder.last = take operand.node
  }

  builder.close_to(0)
  take builder.last
}

// In the first reading "and" reaches back as little as it can and "or" as far as it can, which is
// the usual precedence.
fn Builder.choose_cut(self, kind: Kind, edit choices: Choices) -> Cut {
  count = 1 + @open.sum(open => if open.kind == kind { 0 } else { open.members.size })
  picked = choices.pick(count)
  var reach = match kind {
    :all_of => picked
    :one_of => count - 1 - picked
  }

  if reach == 0 { return :last }

  for level, open in reverse @open {
    if open.kind == kind { continue }
    if reach <= open.members.size { return :member(level, open.members.size - reach) }
    reach -= open.members.size
  }

  panic("a choice is one of those that were counted")
}

// Makes everything from the cut onward into `last`.
fn Builder.cut_at(edit self, cut: Cut) {
  :member(level, position) = cut else return
  @close_to(level + 1)
  if position > 0 {
    edit open = @open[level]
    tail = OpenGroup { kind: open.kind, is_stated: true, members: open.members.split_off(position) }
    @open.push(tail)
  }

  @close_to(@open.size - 1)
}

// Finishes the innermost groups until `depth` are left open.
fn Builder.close_to(edit self, depth: Int) {
  while @open.size > depth and @open.pop() is some(open) {
    var members = take open.members
    members.push(replace(edit @last, Node.empty()))
    @last = Node { content: :group(Group { kind: open.kind, members, is_stated: open.is_stated }) }
  }
}

// Moves `last` into a group of this kind, which is the innermost one if that will do.
fn Builder.join(edit self, kind: Kind, is_stated: Bool) {
  if @open.last()?.kind != kind { @open.push(OpenGroup { kind, is_stated, members: [] }) }
  @open[@open.size - 1].members.push(replace(edit @last, Node.empty()))
}
