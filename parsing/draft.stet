// A reading while it's being built. It has the shape of the tree that a caller gets, and also keeps
// what only the parser needs to know. `finish` makes that tree of it.

import ./tree { Item, Kind, Node, Span }

// An item's text is left until the end, since its spans can still change.
pub data DraftItem { span: Span, shared: Span? = none }

pub data DraftGroup { kind: Kind, members: List<Draft>, is_stated: Bool }

pub type DraftContent = item(DraftItem) | group(DraftGroup) | none_of(List<Draft>)

pub data Draft {
  content: DraftContent,
  details: List<Draft> = [],
  exceptions: List<Draft> = [],
  trails_off: Span? = none,
  // Whether it's an exception that's kept from any none-of group. placing.stet says how.
  stands_apart: Bool = false,
}

// How many items hold all of `part`, counting those in details and exceptions.
pub spec fn holders(node: Draft, part: Span) -> Int {
  claim result >= 0

  own = match node.content {
    :item(item) => if item.span.holds(part) { 1 } else { 0 }
    :group(group) => group.members.sum(member => holders(member, part))
    :none_of(members) => members.sum(member => holders(member, part))
  }

  own
    + node.details.sum(detail => holders(detail, part))
    + node.exceptions.sum(exception => holders(exception, part))
}

// How many items of these nodes do.
pub spec fn holders_among(nodes: [Draft], part: Span) -> Int {
  nodes.sum(node => holders(node, part))
}

// How many of those are in the node's own details and exceptions.
pub spec fn Draft.held_by_notes(self, part: Span) -> Int {
  @details.sum(detail => holders(detail, part))
    + @exceptions.sum(exception => holders(exception, part))
}

// A list that names nothing is a group with no members.
pub fn Draft.empty() -> Draft { Draft.unstated([]) }

// Makes a group whose members no conjunction joins.
pub fn Draft.unstated(take members: List<Draft>) -> Draft {
  Draft { content: :group(DraftGroup { kind: :all_of, members, is_stated: false }) }
}

pub fn Draft.is_empty(self) -> Bool { @content is :group(group) and group.members.is_empty() }

pub fn Draft.has_negation(self) -> Bool {
  @content is :none_of(_)
    or (@content is :group(group) and group.members.any(Draft.has_negation))
    or @details.any(Draft.has_negation)
}

// Takes over what an empty node says about the list that it's in.
pub fn Draft.add_notes(edit self, take notes: Draft) {
  claim every part: Span {
    if (old notes).is_empty() {
      holders(self, part) == holders(old self, part) + holders(old notes, part)
    }
  }

  @details.append(take notes.details)
  @exceptions.append(take notes.exceptions)
  @trails_off = @trails_off else notes.trails_off
}

// Returns the offset of a node's first item, wanted or not. One with no items goes by its notes,
// and may have no offset at all, as "()" doesn't.
pub fn Draft.start(self) -> Size? {
  first = match @content {
    :item(item) => return item.span.start
    :group(group) => group.members.first() else @exceptions.first()
    :none_of(members) => members.first()
  }

  if first is some(node) { node.start() } else { @trails_off?.start }
}

// Returns the tree that a caller gets, given the phrase that the draft was read from. Each item has
// just its own text, without what it shares.
pub fn finish(take node: Draft, phrase: Str) -> Node {
  claim every part: Span { tree.holders(result, part) == holders(old node, part) }

  // allow(may-not-terminate): it walks a finished tree, whose depth the reader limits.
  content: tree.Content = match take node.content {
    :item(item) => :item(Item {
      text: phrase[item.span.start..item.span.end],
      span: item.span,
      shared: item.shared,
    })
    :group(group) => :group(tree.Group {
      kind: group.kind,
      members: finish_all(take group.members, phrase),
      is_stated: group.is_stated,
    })
    :none_of(members) => :none_of(finish_all(members, phrase))
  }

  Node {
    content,
    details: finish_all(take node.details, phrase),
    exceptions: finish_all(take node.exceptions, phrase),
    trails_off: node.trails_off,
  }
}

// It uses the drafts up as it goes, so that the tree can have their memory.
fn finish_all(take drafts: List<Draft>, phrase: Str) -> List<Node> {
  claim every part: Span {
    result.sum(node => tree.holders(node, part)) == holders_among(old drafts, part)
  }

  var nodes = List<Node>()
  nodes.reserve(drafts.size)
  for node in take drafts { nodes.push(finish(node, phrase)) }
  nodes
}
