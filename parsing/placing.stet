// Decides which node each exception belongs to. An exception takes this route:
//
// 1. `exceptions.row_at` finds its terms, and the reader makes a node of them. It *stands apart* if
//    it has "anything but" right after a comma or a semicolon. Such a one is kept from any none-of
//    group, where the pork of "no nuts, anything but pork" would be the one thing that's allowed.
// 2. `Clause.place` gives it to the none-of group or the item before it, or to its whole clause.
// 3. If that clause names nothing, as in "a; except b" and "a (except b)", the reader's `gather` or
//    `add_details` passes it on, to the list around it or to the item before its brackets.
// 4. If it's in what a negation reaches, `negate` gives it to the group or to one of its items. One
//    that stands apart goes to the negation's own operand, unless the reader found it in a negated
//    item's brackets, and called `keep_in_place`.
// 5. A clause or a list with one member is just that member, so steps 2 to 4 can leave an exception
//    on a none-of group that it isn't to. Once the phrase has been read, `settle` moves those out.

import ./chain { Operand, any_keeps }
import ./draft { Draft, holders, holders_among }
import ./tree { Span }

// What has been read of a clause. `notes` has the exceptions that belong to the whole of it.
pub type Clause {
  operands: List<Operand> = [],
  notes: Draft,
  ends_in_negation: Bool = false,
  items_have_own: Bool = false,
}
  claim @notes.is_empty()

pub spec fn Clause.keeps(self, part: Span) -> Bool {
  any_keeps(@operands, part) or holders(@notes, part) > 0
}

pub fn Clause.new() -> Clause { Clause { notes: Draft.empty() } }

pub fn Clause.add(edit self, take operand: Operand, is_negation: Bool) {
  @operands.push(operand)
  @ends_in_negation = is_negation
}

// Places the exceptions that come next. Right after a none-of group they're its own, unless they
// stand apart. If the list goes on after them, they belong to the item before. At the end they
// belong to the whole clause, unless earlier items have their own.
pub fn Clause.place(edit self, take excepted: List<Draft>, goes_on: Bool) {
  claim every part: Span {
    is_held = (old excepted).sum(exception => holders(exception, part)) > 0
    if is_held or (old self).keeps(part) { @keeps(part) }
  }

  edit last = @operands.get(@operands.size - 1) else return @notes.exceptions.append(excepted)
  if @ends_in_negation {
    except_negated(edit last.node, take_where(edit excepted, other => not other.stands_apart))
  }

  if goes_on { @items_have_own = true }
  if @items_have_own {
    last.node.exceptions.append(excepted)
  } else {
    @notes.exceptions.append(excepted)
  }
}

// Returns the operands and the notes.
pub fn Clause.finish(take self) -> (List<Operand>, Draft) { (take @operands, take @notes) }

// Gives exceptions to the none-of group that a node ends with, which is a detail or the node
// itself.
fn except_negated(edit node: Draft, take excepted: List<Draft>) {
  claim every part: Span {
    added = (old excepted).sum(exception => holders(exception, part))
    holders(node, part) == holders(old node, part) + added
      and node.held_by_notes(part) == (old node).held_by_notes(part) + added
  }

  claim node.content == old node.content

  if edit node.details.get(node.details.size - 1) is some(last) and last.content is :none_of(_) {
    last.exceptions.append(excepted)
  } else {
    node.exceptions.append(excepted)
  }
}

// Makes a none-of group of the list that a negation reaches, and moves the exceptions that stand
// apart to `apart`. `has_exceptions` says that the list has some outside brackets.
pub fn negate(take list: Draft, has_exceptions: Bool, edit apart: List<Draft>) -> Draft {
  claim result.content is :none_of(_) or result.is_empty()
  claim every part: Span {
    holders(result, part) + holders_among(apart, part)
      == holders(old list, part) + holders_among(old apart, part)
  }

  lift(edit list, group_start: none, edit apart)
  var group = none_of(list)
  if has_exceptions { return_to_items(edit group) }
  group
}

// Makes a none-of group of a list's items. It takes the notes of the groups that they were in, and
// any "etc." or exception after the last one. A list with no items stays empty.
fn none_of(take list: Draft) -> Draft {
  claim result.content is :none_of(_) or result.is_empty()
  claim every part: Span { holders(result, part) == holders(old list, part) }

  var members = List<Draft>(), notes = Draft.empty()
  flatten(list, edit members, edit notes)
  edit last = members.get(members.size - 1) else return notes
  notes.exceptions = replace(edit last.exceptions, []) + notes.exceptions
  notes.trails_off = last.trails_off.take() else notes.trails_off
  var group = Draft { content: :none_of(members) }
  group.add_notes(notes)
  group
}

// Gives each exception that was written between a none-of group's items to the item before it.
fn return_to_items(edit group: Draft) {
  claim if old group.content is :none_of(_) {
    group.content is :none_of(_)
  } else {
    group == old group
  }

  claim every part: Span { holders(group, part) == holders(old group, part) }

  :none_of(members) = edit group.content else return
  group.exceptions = share_out(replace(edit group.exceptions, []), edit members)
}

// Returns the exceptions that don't come between two of the items.
fn share_out(take exceptions: List<Draft>, edit items: List<Draft>) -> List<Draft> {
  claim every part: Span {
    holders_among(items, part) + holders_among(result, part)
      == holders_among(old items, part) + holders_among(old exceptions, part)
  }

  var left = List<Draft>()
  for at, exception in take exceptions {
    invariant every part: Span {
      holders_among(items, part) + holders_among(left, part)
        == holders_among(old items, part) + holders_among((old exceptions)[..at], part)
    }

    start = exception.start()
    count = items.partition_point(item => starts_before(item, start))
    if 0 < count < items.size {
      items[count - 1].exceptions.push(exception)
    } else {
      left.push(exception)
    }
  }

  left
}

fn flatten(take node: Draft, edit items: List<Draft>, edit notes: Draft) {
  proved require notes.is_empty()
  claim notes.is_empty()
  claim every part: Span {
    holders_among(items, part) + holders(notes, part)
      == holders_among(old items, part) + holders(old notes, part) + holders(old node, part)
  }

  :group(group) = edit node.content else return items.push(node)
  members = replace(edit group.members, [])
  spec all = members
  for at, member in take members {
    invariant every part: Span {
      holders_among(items, part) + holders(notes, part)
        == holders_among(old items, part)
          + holders(old notes, part)
          + all[..at].sum(done => holders(done, part))
    }

    // allow(may-not-terminate): it walks a finished tree, whose depth the reader limits.
    flatten(member, edit items, edit notes)
  }

  notes.add_notes(node)
}

// Says that no exception in a node stands apart, so that each stays where it is.
pub fn keep_in_place(edit node: Draft) {
  claim every part: Span { holders(node, part) == holders(old node, part) }

  node.stands_apart = false

  // allow(may-not-terminate): it walks a finished tree, whose depth the reader limits.
  if edit node.content is :group(group) {
    for edit member in group.members { keep_in_place(edit member) }
  }

  for edit detail in node.details { keep_in_place(edit detail) }
  for edit exception in node.exceptions { keep_in_place(edit exception) }
}

// Moves the exceptions that a none-of group can't have to an all-of group around it.
pub fn settle(edit node: Draft) {
  claim every part: Span { holders(node, part) == holders(old node, part) }

  if node.content is :none_of(_) {
    var lifted = List<Draft>()
    lift(edit node, group_start: node.start(), edit lifted)
    if lifted.is_empty() { return }
    node = Draft.unstated([replace(edit node, Draft.empty())])
    node.exceptions = lifted
    return
  }

  // allow(may-not-terminate): it walks a finished tree, whose depth the reader limits.
  if edit node.content is :group(group) {
    for edit member in group.members { settle(edit member) }
  }

  for edit detail in node.details { settle(edit detail) }
}

// Takes out the exceptions that stand apart, or start before any `group_start`. It looks inside the
// others, for the tuna of "no meat except (fish, anything but tuna)".
fn lift(edit node: Draft, group_start: Size?, edit lifted: List<Draft>) {
  claim every part: Span {
    holders(node, part) + holders_among(lifted, part)
      == holders(old node, part) + holders_among(old lifted, part)
  }

  // allow(may-not-terminate): it walks a finished tree, whose depth the reader limits.
  if edit node.content is :group(group) { lift_all(edit group.members, group_start, edit lifted) }
  lift_all(edit node.details, group_start, edit lifted)

  found = take_where(
    edit node.exceptions,
    other => other.stands_apart or starts_before(other, group_start),
  )
  lift_all(edit node.exceptions, group_start, edit lifted)
  lifted.append(found)
}

fn lift_all(edit nodes: [Draft], group_start: Size?, edit lifted: List<Draft>) {
  claim every part: Span {
    holders_among(nodes, part) + holders_among(lifted, part)
      == holders_among(old nodes, part) + holders_among(old lifted, part)
  }

  for edit node in nodes { lift(edit node, group_start, edit lifted) }
}

fn starts_before(node: Draft, offset: Size?) -> Bool {
  offset is some(limit) and node.start() is some(start) and start < limit
}

fn take_where(edit nodes: List<Draft>, is_taken: pure fn(Draft) -> Bool) -> List<Draft> {
  claim every part: Span {
    holders_among(result, part) + holders_among(nodes, part) == holders_among(old nodes, part)
  }

  var taken = List<Draft>()
  for node in replace(edit nodes, []) {
    if is_taken(node) { taken.push(node) } else { nodes.push(node) }
  }

  taken
}
