// Groups operands that are divided by commas, or clauses that are divided by semicolons.
//
// Punctuation cuts the operands into segments, and each segment is grouped by itself. A run is a
// stretch of segments with only bare commas between them. Those commas stand for a conjunction:
// either the one that follows the run, as in "a, b, or c", or one in its last segment, as in
// "a, b or c".

import ./chain { Chain, Link, Operand, holders_in }
import ./choices { Choices }
import ./draft { Draft, DraftGroup, holders }
import ./tree { Kind, Span }

// `kinds` has each kind of conjunction that's inside the segment, and `size` counts its operands.
// `ending` is the kind of an "or similar" at its end, which is in `kinds` too.
type Segment { link: Link, grouped: Chain, kinds: List<Kind>, size: Size, ending: Kind? }

// What a run's bare commas stand for.
type Commas =
  // The conjunction next to the run, or all-of if there's none.
  | own_kind
  // The same, when the last segment has that conjunction too, as in "a, b or c, or d". The list may
  // end at either one.
  | doubled
  // The conjunction of the group at this depth in the last segment, which the other segments join.
  | joining(Size)
  // The conjunction of the last segment's ending, as in "a, b or similar".
  | ending(Kind)

pub fn group(take operands: List<Operand>, edit choices: Choices) -> Draft {
  claim if succeeds {
    every part: Span { holders(result, part) == holders_in(old operands, part) }
  }

  if operands.is_empty() { return Draft.empty() }
  if operands.size == 1 { return operands.remove(0).node }

  var segments = List<Segment>()
  pieces = cut_before(operands, operand => operand.link.has_punctuation)
  spec all_pieces = pieces
  for index, piece in take pieces {
    invariant every part: Span {
      holders_in_run(segments, part) == holders_in(all_pieces[..index].flat_map(done => done), part)
    }

    (link, size, ending) = (piece[0].link, piece.size, piece[piece.size - 1].ending)
    kinds = Kind.all.filter(
      kind => ending == kind or piece[1..].any(operand => operand.link.kind == kind)
    )
    segments.push(Segment { link, grouped: chain.group(piece, edit choices), kinds, size, ending })
  }

  runs = cut_before(segments, segment => segment.link.kind is not none)
  conjunctions = runs[1..].filter_map(run => run[0].link.kind)
  var outer = List<Operand>(), reach: Size? = none
  spec all_runs = runs
  for index, run in take runs {
    invariant every part: Span {
      holders_in(outer, part) == holders_in_run(all_runs[..index].flat_map(done => done), part)
    }

    is_last = index == conjunctions.size
    kind = if is_last { conjunctions.last() } else { conjunctions.get(index) }
    var link = Link { kind: run[0].link.kind, reach }
    options = options_for_commas(run, kind)
    commas = options[choices.pick(options.size)]
    nodes = apply(commas, run)

    // A bare comma stays in one group with the conjunction that it stands for.
    reach = if commas is :own_kind and nodes.size > 1 { 1 } else { none }
    spec earlier = outer
    spec all_nodes = nodes
    for position, node in take nodes {
      invariant every part: Span {
        holders_in(outer, part)
          == holders_in(earlier, part) + all_nodes[..position].sum(done => holders(done, part))
      }

      outer.push(Operand { link, node })
      link = Link { kind, reach: if is_last or position > 0 { 1 } else { none }, is_tight: true }
    }
  }

  chain.group(outer, edit choices).node
}

spec fn holders_in_run(run: [Segment], part: Span) -> Int {
  run.sum(segment => holders(segment.grouped.node, part))
}

// Returns the ways to read a run's commas, likeliest first. `kind` is that of the conjunction after
// the run, or else the one before it.
fn options_for_commas(run: [Segment], kind: Kind?) -> List<Commas> {
  if run.size == 1 { return [:own_kind] }

  // In "tea or coffee, milk or sugar", the second "or" is like the first, and ends no list.
  earlier = run[..run.size - 1].flat_map(segment => segment.kinds)
  last = run[run.size - 1]
  options = options_without_ending(last.grouped.leading, earlier, kind)
  ending = last.ending else return options

  // An ending adds nothing to a conjunction of its own kind that's outermost in its segment.
  is_alone = last.size == 1
  is_repeat = not is_alone and last.grouped.node.content is :group(top) and top.kind == ending
  if is_repeat or earlier.has(ending) { return options }

  // Where the commas could already stand for this kind, the ending mustn't add the same reading.
  if ending == (kind else Kind.all_of) {
    stated: Commas = if kind is none { :ending(ending) } else { :doubled }
    return [stated] + options.filter(option => option != :own_kind)
  }

  if is_alone and kind is none {
    return [Commas.ending(ending)] + if earlier.has(:all_of) { options } else { [] }
  }

  options + [Commas.ending(ending)]
}

// `earlier` has the kinds that are inside the run's other segments.
fn options_without_ending(leading: [Kind], earlier: [Kind], kind: Kind?) -> List<Commas> {
  var joinings = List<Commas>()
  for depth, inner in leading {
    if not earlier.has(inner) { joinings.push(:joining(depth)) }
  }

  if joinings.first() != Commas.joining(0) { return [Commas.own_kind] + joinings }
  if leading[0] == kind { return [Commas.doubled] + joinings[1..] }
  if kind is not none { return [Commas.own_kind] + joinings }

  // "Eggs and toast, tea or coffee" mixes conjunctions, and may be one choice or two courses.
  if earlier.has(:all_of) { joinings.push(:own_kind) }
  joinings
}

// Returns the members that a run adds to the list.
fn apply(commas: Commas, take run: List<Segment>) -> List<Draft> {
  claim every part: Span {
    result.sum(node => holders(node, part)) == holders_in_run(old run, part)
  }

  var nodes = List<Draft>()
  for segment in take run { nodes.push(take segment.grouped.node) }
  if commas is :ending(kind) {
    return [Draft { content: :group(DraftGroup { kind, members: nodes, is_stated: true }) }]
  }

  :joining(depth) = commas else return nodes

  var last = nodes.remove(nodes.size - 1)
  prepend(edit last, depth, nodes)
  [last]
}

fn prepend(edit node: Draft, depth: Size, take members: List<Draft>) {
  claim every part: Span {
    holders(node, part)
      == holders(old node, part) + (old members).sum(member => holders(member, part))
  }

  :group(inner) = edit node.content else panic("a chain's leading groups are nested in each other")
  if depth > 0 { return prepend(edit inner.members[0], depth - 1, members) }
  members.append(replace(edit inner.members, []))
  inner.members = members
}

// Cuts a list into pieces that aren't empty, with a new one at each item that passes the test.
fn cut_before<T: Owned>(take items: List<T>, begins_piece: fn(T) -> Bool) -> List<List<T>> {
  claim identical(result.flat_map(piece => piece), old items)

  var pieces = List<List<T>>()
  for at, item in take items {
    invariant identical(pieces.flat_map(piece => piece), (old items)[..at])

    if pieces.is_empty() or begins_piece(item) { pieces.push([]) }
    pieces[pieces.size - 1].push(item)
  }

  pieces
}
