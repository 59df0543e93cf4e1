// A slow model of which groupings a phrase has. It makes every tree over the items 0, 1, 2 and so
// on, and keeps those that the rules in NOTES.md allow. It uses nothing of the parser.

import prose_lists { Kind, Node }

// What comes before an item.
pub table Gap | has_comma: Bool | kind: Kind? {
  comma       | true            | none
  and_word    | false           | :all_of
  or_word     | false           | :one_of
  comma_and   | true            | :all_of
  comma_or    | true            | :one_of
}

// An item, with its "both" or "either". The first item's gap isn't written.
pub data Slot { gap: Gap, opener: Kind? = none }

pub fn phrase_of(slots: [Slot], items: [Text], comma: Str = ",") -> Text {
  var phrase = ""
  for at, slot in slots {
    if at > 0 {
      if slot.gap.has_comma { phrase.add(comma) }
      if slot.gap.kind is some(kind) {
        phrase.add(if kind == :all_of { " and" } else { " or" })
      }

      phrase.add(" ")
    }

    if slot.opener is some(kind) {
      phrase.add(if kind == :all_of { "both " } else { "either " })
    }

    phrase.add(items[at])
  }

  phrase
}

// Prints a reading as the model does, with no group directly inside another of the same kind.
pub fn flattened(node: Node, within: Kind? = none) -> Text {
  :group(group) = node.content else return "{node}".trim_prefix("either ").trim_prefix("both ")
  shown(group.kind, group.members.map(member => flattened(member, group.kind)), within)
}

fn shown(kind: Kind, members: [Text], within: Kind?) -> Text {
  inside = members.join(" | ")
  if within == kind { inside } else if kind == :all_of { "all({inside})" } else { "one({inside})" }
}

// `rows` has the stretches of items that share words.
pub fn groupings(slots: [Slot], rows: [Stretch] = []) -> List<Text> {
  var gaps = slots.map(slot => slot.gap)
  pairs = find_pairs(slots, edit gaps)
  ties = find_ties(rows, edit gaps)
  var allowed = trees(gaps, 0, slots.size - 1, within: none)
    .filter(tree => pairs.all(pair => tree.keeps_pair(pair, pairs, ties, slots)))
    .filter(tree => runs_in(gaps).all(run => tree.keeps_run(run, gaps, pairs)))

  // No group ends or begins between two sharers, unless a pair makes it, as in "a- or both b-x and
  // c".
  for tie in ties {
    for at in tie.first..tie.last {
      prefer(edit allowed, tree => not tree.groups.any(group => group.items.last == at))
      prefer(edit allowed, tree => not tree.groups.any(group => group.items.first == at + 1))
    }
  }

  allowed.map(tree => tree.text)
}

fn prefer(edit allowed: List<Tree>, is_better: fn(Tree) -> Bool) {
  if allowed.any(is_better) { allowed.retain(is_better) }
}

// The items from `first` to `last`, which both count.
pub data Stretch { first: Int, last: Int }

fn Stretch.holds(self, other: Stretch) -> Bool { @first <= other.first and other.last <= @last }

type Group { kind: Kind, items: Stretch }

// `groups` has, for each gap in turn, the group whose members it divides.
type Tree { text: Text, groups: List<Group> }

fn Tree.group_at(self, gap: Int) -> Group { @groups[gap - 1] }

// Whether no group reaches partway into these items from outside.
fn Tree.keeps_together(self, items: Stretch) -> Bool {
  @groups.all(
    group => group.items.holds(items)
      or items.holds(group.items)
      or group.items.last < items.first
      or items.last < group.items.first
  )
}

// Returns every tree in which each conjunction divides a group of its own kind.
fn trees(gaps: [Gap], first: Int, last: Int, within: Kind?) -> List<Tree> {
  if first == last { return [Tree { text: "{first}", groups: [] }] }

  Kind.all.filter(kind => kind != within).flat_map(kind => {
    group = Group { kind, items: Stretch { first, last } }
    members_from(gaps, first, group)
      .map(tree => Tree { ..tree, text: shown(kind, [tree.text], none) })
  })
}

// Returns every way to cut the rest of a group into members.
fn members_from(gaps: [Gap], first: Int, group: Group) -> List<Tree> {
  last = group.items.last
  var found = List<Tree>()
  if first > group.items.first { found = trees(gaps, first, last, within: group.kind) }
  for next in first + 1..=last {
    if (gaps[next].kind else group.kind) != group.kind { continue }
    rests = members_from(gaps, next, group)
    for member in trees(gaps, first, next - 1, within: group.kind) {
      for rest in rests {
        found.push(Tree {
          text: "{member.text} | {rest.text}",
          groups: member.groups + [group] + rest.groups,
        })
      }
    }
  }

  found
}

// Returns the stretches from each "either" or "both" to the item after its "or" or "and". A pair's
// commas say nothing about the rest of the list, so in `gaps` they become its conjunction.
fn find_pairs(slots: [Slot], edit gaps: List<Gap>) -> List<Stretch> {
  var pairs = List<Stretch>()
  for last in 1..slots.size {
    kind = slots[last].gap.kind else continue
    first = slots[..last].find_last_where(slot => slot.opener == kind) else continue
    is_blocked = gaps[first + 1..last].any(
      gap => gap.kind == kind or (gap.has_comma and (gap != :comma or kind == :all_of))
    )
    if is_blocked or pairs.any(pair => pair.first < first < pair.last) { continue }

    pairs.push(Stretch { first, last })

    // In "either a, or b and c", the comma settles more than the pair would.
    if first == 0 and gaps[last].has_comma { continue }
    for edit gap in gaps[first + 1..last + 1] {
      if gap.has_comma {
        gap = if kind == :all_of { :and_word } else { :or_word }
      }
    }
  }

  pairs.filter(pair => not gaps[pair.last].has_comma)
}

fn Tree.keeps_pair(self, pair: Stretch, pairs: [Stretch], ties: [Stretch], slots: [Slot]) -> Bool {
  group = @group_at(pair.last)
  if not group.items.holds(pair) { return false }
  if pair.first > 0 and not @group_at(pair.first).items.holds(pair) { return false }
  for at in pair.first + 1..pair.last {
    if group.kind == :one_of and slots[at].gap == :comma and @group_at(at) != group { return false }
  }

  // In "either a or b and either c or d", the second pair ends the first, unless b and c share
  // words.
  next = pair.last + 1
  not pairs.any(other => other.first == next and slots[next].opener == group.kind)
    or pairs.any(other => other.first == pair.last)
    or ties.any(tie => tie.first < next <= tie.last)
    or @group_at(next).items.holds(pair)
}

// Returns the rows that have just one kind of conjunction. Their commas say nothing about the rest
// of the list, so in `gaps` they become that conjunction.
fn find_ties(rows: [Stretch], edit gaps: List<Gap>) -> List<Stretch> {
  var ties = List<Stretch>()
  for row in rows {
    kinds = Set.of(gaps[row.first + 1..row.last + 1].filter_map(gap => gap.kind))
    if kinds.size != 1 { continue }
    ties.push(row)
    for edit gap in gaps[row.first + 1..row.last + 1] {
      gap = if kinds.has(:all_of) { :and_word } else { :or_word }
    }
  }

  ties
}

// Commas cut a phrase into segments. A run is the segments between one ", and" or ", or" and the
// next.
fn runs_in(gaps: [Gap]) -> List<List<Stretch>> {
  var runs = List<List<Stretch>>()
  for at, gap in gaps {
    if at == 0 or gap is :comma_and | :comma_or { runs.push([]) }
    edit run = runs[runs.size - 1]
    if at == 0 or gap.has_comma { run.push(Stretch { first: at, last: at }) }
    run[run.size - 1].last = at
  }

  runs
}

fn Tree.keeps_run(self, run: [Stretch], gaps: [Gap], pairs: [Stretch]) -> Bool {
  ending = run[run.size - 1]
  earlier = run[..run.size - 1]
  if not earlier.all(segment => @keeps_together(segment)) { return false }
  if earlier.is_empty() { return @keeps_together(ending) }

  // A run's bare commas all divide one group.
  group = @group_at(ending.first)
  if not run[1..].all(segment => @group_at(segment.first) == group) { return false }

  // They can stand for a conjunction in the last segment, unless it repeats an earlier one, or an
  // opening word says that its group begins later.
  whole = Stretch { first: run[0].first, last: ending.last }
  used = earlier
    .flat_map(segment => gaps[segment.first + 1..segment.last + 1])
    .filter_map(gap => gap.kind)
  conjunctions = List.filled_by(ending.last - ending.first, at => ending.first + 1 + at)
  can_end_list = conjunctions.filter(
    at => not used.has(@group_at(at).kind)
      and not pairs.any(
        pair => pair.first == ending.first
          and @group_at(at).items.last <= @group_at(pair.last).items.last
      )
  )
  if @keeps_together(whole) and can_end_list.any(at => @group_at(at) == group) { return true }

  // Or they stand for the conjunction after the run, or else the one before it.
  if not @keeps_together(ending) { return false }
  if whole.last + 1 < gaps.size {
    // In "a, b or c, or d", the list may end at either "or".
    is_doubled =
      gaps[whole.last + 1].kind == group.kind and can_end_list.any(at => @group_at(at) == group)
    return is_doubled or @group_at(whole.last + 1) == group
  }

  if whole.first > 0 { return @group_at(whole.first) == group }

  // Or they're all-of, unless the last segment's outermost conjunction plainly ends the list.
  group.kind == :all_of
    and (used.has(:all_of) or not can_end_list.any(at => @group_at(at).items.holds(ending)))
}
