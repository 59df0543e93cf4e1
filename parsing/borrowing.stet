// Copies shared endings and beginnings into the items that borrow them, if they aren't too much.

import ./errors { ParseError, max_borrowing }
import ./tree { Item, Node, Span, borrowed, holders }

// Everything is counted first, so a phrase that's refused makes none of this text.
pub fn write_out(edit reading: Node, phrase: Str) {
  claim fails == (borrowed(old reading) > 100 * phrase.size)
  claim borrowed(reading) == borrowed(old reading)
  claim every part: Span { holders(reading, part) == holders(old reading, part) }

  limit = max_borrowing * phrase.size
  var allowance: Size = limit
  charge(reading, edit allowance)
  if allowance < limit { fill(edit reading, phrase) }
}

fn charge(node: Node, edit allowance: Size) {
  claim fails == (borrowed(node) > old allowance)
  claim if succeeds { allowance == old allowance - borrowed(node) }

  match node.content {
    :item(item) => if item.shared is some(shared) {
      size: Size = shared.end - shared.start
      if size > allowance { fail ParseError.too_much_shared(item.span.start) }
      allowance -= size
    }
    :group(group) => charge_all(group.members, edit allowance)
    :none_of(members) => charge_all(members, edit allowance)
  }

  charge_all(node.details, edit allowance)
  charge_all(node.exceptions, edit allowance)
}

fn charge_all(nodes: [Node], edit allowance: Size) {
  claim fails == (nodes.sum(node => borrowed(node)) > old allowance)
  claim if succeeds {
    allowance == old allowance - nodes.sum(node => borrowed(node))
  }

  for at, node in nodes {
    invariant allowance == old allowance - nodes[..at].sum(done => borrowed(done))

    charge(node, edit allowance)
  }
}

fn fill(edit node: Node, phrase: Str) {
  claim borrowed(node) == borrowed(old node)
  claim every part: Span { holders(node, part) == holders(old node, part) }

  // allow(may-not-terminate): it walks a finished tree, whose depth the reader limits.
  match edit node.content {
    :item(item) => if item.shared is some(shared) { item.text = whole_text(item, shared, phrase) }
    :group(group) => for edit member in group.members { fill(edit member, phrase) }
    :none_of(members) => for edit member in members { fill(edit member, phrase) }
  }

  for edit detail in node.details { fill(edit detail, phrase) }
  for edit exception in node.exceptions { fill(edit exception, phrase) }
}

// An ending takes the place of the item's hanging hyphen.
fn whole_text(item: Item, shared: Span, phrase: Str) -> Text {
  var own = phrase[item.span.start..item.span.end]
  if shared.start < item.span.start { return phrase[shared.start..shared.end] + own }
  _ = own.next_back()
  own + phrase[shared.start..shared.end]
}
