// What a phrase is read as: a tree of groups and items.

// A stretch of the phrase in bytes, so that `phrase[span.start..span.end]` is its text.
pub data Span { start: Size, end: Size }

internal spec fn Span.holds(self, part: Span) -> Bool { @start <= part.start and part.end <= @end }

pub type Kind = all_of | one_of

pub data Item {
  // The item as it was written, with what it shares put back.
  text: Text,
  // Where the item itself was written, such as "pre-" in "pre- and post-sale".
  span: Span,
  // The ending or beginning that it takes from another item, such as "-sale".
  shared: Span? = none,
}

// A group has just one member only if that's a none-of group, and the exceptions aren't to it, as
// in "no nuts, anything but pork".
pub data Group {
  kind: Kind,
  members: List<Node>,
  // This is false if only punctuation joins the members, in which case all-of is a guess.
  is_stated: Bool,
}

// A none-of group is flat: it has at least one member, and each is an item.
pub type Content = item(Item) | group(Group) | none_of(List<Node>)

pub data Node {
  content: Content,
  // A list in brackets after this node, as in "fruit (apples or pears)", or the none-of group of
  // "tea without milk".
  details: List<Node> = [],
  // What's left out, as in "fruit except figs". Each has the kind that it was written with, but all
  // of its items are left out, even if it says "or".
  exceptions: List<Node> = [],
  // The "etc." or the like with which this list ends.
  trails_off: Span? = none,
}

// How many items hold all of `part`, counting those in details and exceptions.
pub spec fn holders(node: Node, part: Span) -> Int {
  claim result >= 0

  own = match node.content {
    :item(item) => if item.span.holds(part) { 1 } else { 0 }
    :group(group) => group.members.sum(member => holders(member, part))
    :none_of(members) => members.sum(member => holders(member, part))
  }

  own
    + node.details.sum(detail => holders(detail, part))
    + node.exceptions.sum(exception => holders(exception, part))
}

// How many of those are in the node's own details and exceptions.
internal spec fn Node.held_by_notes(self, part: Span) -> Int {
  @details.sum(detail => holders(detail, part))
    + @exceptions.sum(exception => holders(exception, part))
}

// How many bytes the items take from others, counting those in details and exceptions.
pub spec fn borrowed(node: Node) -> Int {
  claim result >= 0

  own = match node.content {
    :item(item) => if item.shared is some(shared) { max(shared.end - shared.start, 0) } else { 0 }
    :group(group) => group.members.sum(member => borrowed(member))
    :none_of(members) => members.sum(member => borrowed(member))
  }

  own
    + node.details.sum(detail => borrowed(detail))
    + node.exceptions.sum(exception => borrowed(exception))
}

// A list that names nothing is a group with no members.
pub fn Node.empty() -> Node {
  Node { content: :group(Group { kind: :all_of, members: [], is_stated: false }) }
}

pub fn Node.is_empty(self) -> Bool { @content is :group(group) and group.members.is_empty() }

internal fn Node.has_negation(self) -> Bool {
  @content is :none_of(_)
    or (@content is :group(group) and group.members.any(Node.has_negation))
    or @details.any(Node.has_negation)
}

// Takes over what an empty node says about the list that it's in.
internal fn Node.add_notes(edit self, take notes: Node) {
  claim every part: Span {
    if (old notes).is_empty() {
      holders(self, part) == holders(old self, part) + holders(old notes, part)
    }
  }

  @details.append(take notes.details)
  @exceptions.append(take notes.exceptions)
  @trails_off = @trails_off else notes.trails_off
}

// Makes a none-of group of a list's items. It takes the notes of the groups that they were in, and
// any "etc." or exception after the last one. A list with no items stays empty.
internal fn Node.negated(take self) -> Node {
  claim result.content is :none_of(_) or result.is_empty()
  claim every part: Span { holders(result, part) == holders(old self, part) }

  var members = List<Node>(), notes = Node.empty()
  flatten(self, edit members, edit notes)
  edit last = members.get(members.size - 1) else return notes
  notes.exceptions = replace(edit last.exceptions, []) + notes.exceptions
  notes.trails_off = last.trails_off.take() else notes.trails_off
  var group = Node { content: :none_of(members) }
  group.add_notes(notes)
  group
}

// Gives each exception that was written between a none-of group's items to the item before it.
internal fn Node.return_exceptions(edit self) {
  claim if old @content is :none_of(_) { @content is :none_of(_) } else { self == old self }
  claim every part: Span { holders(self, part) == holders(old self, part) }

  :none_of(members) = edit @content else return
  @exceptions = share_out(replace(edit @exceptions, []), edit members)
}

// Returns the exceptions that don't come between two of the items.
fn share_out(take exceptions: List<Node>, edit items: List<Node>) -> List<Node> {
  claim every part: Span {
    held_by_all(items, part) + held_by_all(result, part)
      == held_by_all(old items, part) + held_by_all(old exceptions, part)
  }

  var left = List<Node>()
  for at, exception in take exceptions {
    invariant every part: Span {
      held_by_all(items, part) + held_by_all(left, part)
        == held_by_all(old items, part) + held_by_all((old exceptions)[..at], part)
    }

    start = exception.start()
    count = items.partition_point(item => item.start() < start)
    if 0 < count < items.size {
      items[count - 1].exceptions.push(exception)
    } else {
      left.push(exception)
    }
  }

  left
}

spec fn held_by_all(nodes: [Node], part: Span) -> Int { nodes.sum(node => holders(node, part)) }

fn flatten(take node: Node, edit items: List<Node>, edit notes: Node) {
  proved require notes.is_empty()
  claim notes.is_empty()
  claim every part: Span {
    held_by(items, notes, part) == held_by(old items, old notes, part) + holders(old node, part)
  }

  :group(group) = edit node.content else return items.push(node)
  members = replace(edit group.members, [])
  spec all = members
  for at, member in take members {
    invariant every part: Span {
      held_by(items, notes, part)
        == held_by(old items, old notes, part) + all[..at].sum(done => holders(done, part))
    }

    // allow(may-not-terminate): it walks a finished tree, whose depth the reader limits.
    flatten(member, edit items, edit notes)
  }

  notes.add_notes(node)
}

spec fn held_by(items: [Node], notes: Node, part: Span) -> Int {
  items.sum(item => holders(item, part)) + holders(notes, part)
}

// Returns the items in the order that they were written, without their grouping. Those in
// `details`, `exceptions` and none-of groups aren't included.
pub fn Node.items(self) -> List<Item> {
  match @content {
    :item(item) => [item]
    :group(group) => group.members.flat_map(member => member.items())
    :none_of(_) => []
  }
}

// Returns every item in a none-of group or an exception, at any depth, in the order that they were
// written. An exception to something negated, like the butter of "no dairy except butter", isn't
// ruled out.
pub fn Node.ruled_out(self) -> List<Item> {
  var found = List<Item>()
  add_ruled_out(edit found, self, :wanted)
  found.sort_by_int(item => item.span.start)
  found
}

// What the nodes around a node say about it.
type Standing = wanted | excepted | negated

fn add_ruled_out(edit found: List<Item>, node: Node, around: Standing) {
  standing: Standing = if node.content is :none_of(_) { :negated } else { around }
  match node.content {
    :item(item) => if standing != :wanted { found.push(item) }
    :group(group) => for member in group.members { add_ruled_out(edit found, member, standing) }
    :none_of(members) => for member in members { add_ruled_out(edit found, member, standing) }
  }

  for detail in node.details { add_ruled_out(edit found, detail, standing) }
  if standing == :negated { return }
  for exception in node.exceptions { add_ruled_out(edit found, exception, :excepted) }
}

// Returns the offset of a node's first item, wanted or not. One with no items goes by its notes.
internal fn Node.start(self) -> Size {
  first = match @content {
    :item(item) => return item.span.start
    :group(group) => group.members.first() else @exceptions.first()
    :none_of(members) => members.first()
  }

  if first is some(node) { node.start() } else { @trails_off?.start else 0 }
}

// A node prints as `one(red | all(black | white))`. That's for people, and can't be read back.
pub Node is Shown {
  fn text(self) -> Text {
    var text = match @content {
      :item(item) => item.text
      :group(group) => match group.kind {
        :all_of => "all({listed(group.members)})"
        :one_of => "one({listed(group.members)})"
      }
      :none_of(members) => "none({listed(members)})"
    }

    if not @details.is_empty() { text.add(" details({listed(@details)})") }
    if not @exceptions.is_empty() { text.add(" except({listed(@exceptions)})") }
    if @trails_off is not none { text.add(" etc") }
    text
  }
}

fn listed(nodes: [Node]) -> Text { nodes.map(node => node.text()).join(" | ") }
