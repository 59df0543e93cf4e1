// Keeps the pork of "no nuts, anything but pork" apart from the none-of group, where it would be
// the one thing that's allowed.
//
// Which node such an exception belongs to isn't known until the whole phrase has been read. So the
// reader marks it, by making it the only member of a group, and `settle` then removes every mark.

import ./tree { Group, Node, Span, holders }

pub fn marked(take exception: Node) -> Node {
  claim every part: Span { holders(result, part) == holders(old exception, part) }

  group_of_one(exception)
}

// Returns the exceptions that aren't marked, and leaves the others.
pub fn take_unmarked(edit exceptions: List<Node>) -> List<Node> {
  claim every part: Span {
    held_by(result, part) + held_by(exceptions, part) == held_by(old exceptions, part)
  }

  take_where(edit exceptions, exception => not is_marked(exception))
}

// Removes the marks in a node, and leaves each exception where it is.
pub fn unmark(edit node: Node) {
  claim every part: Span { holders(node, part) == holders(old node, part) }

  if is_marked(node) and edit node.content is :group(group) { node = group.members.remove(0) }

  // allow(may-not-terminate): it walks a finished tree, whose depth the reader limits.
  if edit node.content is :group(group) {
    for edit member in group.members { unmark(edit member) }
  }

  for edit detail in node.details { unmark(edit detail) }
  for edit exception in node.exceptions { unmark(edit exception) }
}

// Moves the exceptions that a none-of group can't have to an all-of group around it.
pub fn settle(edit node: Node) {
  claim every part: Span { holders(node, part) == holders(old node, part) }

  if node.content is :none_of(_) {
    var lifted = List<Node>()
    lift(edit node, group_start: node.start(), edit lifted)
    if lifted.is_empty() { return }
    for edit exception in lifted { unmark(edit exception) }
    node = group_of_one(replace(edit node, Node.empty()))
    node.exceptions = lifted
    return
  }

  // allow(may-not-terminate): it walks a finished tree, whose depth the reader limits.
  if edit node.content is :group(group) {
    for edit member in group.members { settle(edit member) }
  }

  for edit detail in node.details { settle(edit detail) }
  for edit exception in node.exceptions { unmark(edit exception) }
}

// Takes out the exceptions that are marked or come before the group. It looks inside the others,
// for the tuna of "no meat except (fish, anything but tuna)".
pub fn lift(edit node: Node, group_start: Size, edit lifted: List<Node>) {
  claim every part: Span {
    holders(node, part) + held_by(lifted, part)
      == holders(old node, part) + held_by(old lifted, part)
  }

  // allow(may-not-terminate): it walks a finished tree, whose depth the reader limits.
  if edit node.content is :group(group) { lift_all(edit group.members, group_start, edit lifted) }
  lift_all(edit node.details, group_start, edit lifted)

  // Only an exception that names nothing starts at 0.
  found =
    take_where(edit node.exceptions, other => is_marked(other) or 0 < other.start() < group_start)
  lift_all(edit node.exceptions, group_start, edit lifted)
  lifted.append(found)
}

fn lift_all(edit nodes: [Node], group_start: Size, edit lifted: List<Node>) {
  claim every part: Span {
    held_by(nodes, part) + held_by(lifted, part)
      == held_by(old nodes, part) + held_by(old lifted, part)
  }

  for edit node in nodes { lift(edit node, group_start, edit lifted) }
}

fn take_where(edit nodes: List<Node>, is_taken: pure fn(Node) -> Bool) -> List<Node> {
  claim every part: Span {
    held_by(result, part) + held_by(nodes, part) == held_by(old nodes, part)
  }

  var taken = List<Node>()
  for node in replace(edit nodes, []) {
    if is_taken(node) { taken.push(node) } else { nodes.push(node) }
  }

  taken
}

fn is_marked(node: Node) -> Bool {
  has_notes = not node.details.is_empty() or not node.exceptions.is_empty()
  node.content is :group(group) and group.members.size == 1 and not has_notes
}

fn group_of_one(take member: Node) -> Node {
  Node { content: :group(Group { kind: :all_of, members: [member], is_stated: false }) }
}

spec fn held_by(nodes: [Node], part: Span) -> Int { nodes.sum(node => holders(node, part)) }
