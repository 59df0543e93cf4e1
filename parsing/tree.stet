// What a phrase is read as: a tree of groups and items.

// A stretch of the phrase in bytes, so that `phrase[span.start..span.end]` is its text.
pub data Span { start: Size, end: Size }

internal spec fn Span.holds(self, part: Span) -> Bool { @start <= part.start and part.end <= @end }

pub type Kind = all_of | one_of

pub data Item {
  // The item as it was written, with what it shares put back.
  text: Text,
  // Where the item itself was written, such as "pre-" in "pre- and post-sale".
  span: Span,
  // The ending or beginning that it takes from another item, such as "-sale".
  shared: Span? = none,
}

// A group has just one member only if that's a none-of group, and the exceptions aren't to it, as
// in "no nuts, anything but pork".
pub data Group {
  kind: Kind,
  members: List<Node>,
  // This is false if only punctuation joins the members, in which case all-of is a guess.
  is_stated: Bool,
}

// A none-of group is flat: it has at least one member, and each is an item.
pub type Content = item(Item) | group(Group) | none_of(List<Node>)

pub data Node {
  content: Content,
  // A list in brackets after this node, as in "fruit (apples or pears)", or the none-of group of
  // "tea without milk".
  details: List<Node> = [],
  // What's left out, as in "fruit except figs". Each has the kind that it was written with, but all
  // of its items are left out, even if it says "or".
  exceptions: List<Node> = [],
  // The "etc." or the like with which this list ends.
  trails_off: Span? = none,
}

// How many items hold all of `part`, counting those in details and exceptions.
pub spec fn holders(node: Node, part: Span) -> Int {
  claim result >= 0

  own = match node.content {
    :item(item) => if item.span.holds(part) { 1 } else { 0 }
    :group(group) => group.members.sum(member => holders(member, part))
    :none_of(members) => members.sum(member => holders(member, part))
  }

  own
    + node.details.sum(detail => holders(detail, part))
    + node.exceptions.sum(exception => holders(exception, part))
}

// How many bytes the items take from others, counting those in details and exceptions.
pub spec fn borrowed(node: Node) -> Int {
  claim result >= 0

  own = match node.content {
    :item(item) => if item.shared is some(shared) { max(shared.end - shared.start, 0) } else { 0 }
    :group(group) => group.members.sum(member => borrowed(member))
    :none_of(members) => members.sum(member => borrowed(member))
  }

  own
    + node.details.sum(detail => borrowed(detail))
    + node.exceptions.sum(exception => borrowed(exception))
}

// A list that names nothing is a group with no members.
pub fn Node.empty() -> Node {
  Node { content: :group(Group { kind: :all_of, members: [], is_stated: false }) }
}

pub fn Node.is_empty(self) -> Bool { @content is :group(group) and group.members.is_empty() }

// Returns the items in the order that they were written, without their grouping. Those in
// `details`, `exceptions` and none-of groups aren't included.
pub fn Node.items(self) -> List<Item> {
  match @content {
    :item(item) => [item]
    :group(group) => group.members.flat_map(member => member.items())
    :none_of(_) => []
  }
}

// Returns every item in a none-of group or an exception, at any depth, in the order that they were
// written. An exception to something negated, like the butter of "no dairy except butter", isn't
// ruled out.
pub fn Node.ruled_out(self) -> List<Item> {
  var found = List<Item>()
  add_ruled_out(edit found, self, :wanted)
  found.sort_by_int(item => item.span.start)
  found
}

// What the nodes around a node say about it.
type Standing = wanted | excepted | negated

fn add_ruled_out(edit found: List<Item>, node: Node, around: Standing) {
  standing: Standing = if node.content is :none_of(_) { :negated } else { around }
  match node.content {
    :item(item) => if standing != :wanted { found.push(item) }
    :group(group) => for member in group.members { add_ruled_out(edit found, member, standing) }
    :none_of(members) => for member in members { add_ruled_out(edit found, member, standing) }
  }

  for detail in node.details { add_ruled_out(edit found, detail, standing) }
  if standing == :negated { return }
  for exception in node.exceptions { add_ruled_out(edit found, exception, :excepted) }
}

// A node prints as `one(red | all(black | white))`. That's for people, and can't be read back.
pub Node is Shown {
  fn text(self) -> Text {
    var text = match @content {
      :item(item) => item.text
      :group(group) => match group.kind {
        :all_of => "all({listed(group.members)})"
        :one_of => "one({listed(group.members)})"
      }
      :none_of(members) => "none({listed(members)})"
    }

    if not @details.is_empty() { text.add(" details({listed(@details)})") }
    if not @exceptions.is_empty() { text.add(" except({listed(@exceptions)})") }
    if @trails_off is not none { text.add(" etc") }
    text
  }
}

fn listed(nodes: [Node]) -> Text { nodes.map(node => node.text()).join(" | ") }
