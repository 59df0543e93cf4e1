// Groups a chain of operands whose links are equally strong, as in "a and b or c".
//
// The tree grows from left to right. Each link chooses how much of what came before is its left
// side: the last operand, or the last few members of an unfinished group of the other kind. Every
// grouping comes from exactly one series of such choices, so there are no repeats or dead ends.

import ./choices { Choices }
import ./draft { Draft, DraftGroup, holders }
import ./errors { ParseError, max_nesting }
import ./tree { Kind, Span }

// What joins an operand to the one before it.
pub data Link {
  // This is none if there's only punctuation.
  kind: Kind? = none,
  has_punctuation: Bool = false,
  // How many operands make up the left side, if something has settled that.
  reach: Size? = none,
  // If this is true, a later link can't choose to begin a new group with this link's operand.
  is_tight: Bool = false,
  // Whether an opening word such as "either" marks where this link's group begins.
  is_paired: Bool = false,
}

pub fn Link.is_absent(self) -> Bool { @kind is none and not @has_punctuation }

// An opening word at the start of an operand. `rest` is the offset of what follows it, and
// `has_inner_partner` says that this is a pair of brackets that holds its "or" or "and".
pub data Opener { kind: Kind, rest: Size, has_inner_partner: Bool }

// The first operand's link is ignored. `ending` is the kind of an "or similar" that follows it.
pub data Operand { link: Link, node: Draft, opener: Opener? = none, ending: Kind? = none }

// Whether an item of this operand holds all of `part`, and still will without its opening word.
pub spec fn Operand.keeps(self, part: Span) -> Bool {
  is_after_opener = if @opener is some(opener) { opener.rest <= part.start } else { true }
  is_elsewhere = @node.content is :none_of(_) or @node.held_by_notes(part) > 0
  holders(@node, part) > 0 and (is_after_opener or is_elsewhere)
}

pub spec fn any_keeps(operands: [Operand], part: Span) -> Bool {
  any operand in operands { operand.keeps(part) }
}

// `leading` has the kinds of the groups that begin with the first operand, outermost first. It
// stops short of one that has an opening word, since nothing from before that word can join it.
pub data Chain { node: Draft, leading: List<Kind> }

// A finished part of the tree, with the position of its first operand and whether that has a tight
// link.
type Member { node: Draft, start: Size, is_tied: Bool }

// A group that's still waiting for its last member. `cuts` has the positions of the members at
// which a link may choose to begin its left side.
type OpenGroup { kind: Kind, is_stated: Bool, members: List<Member> = [], cuts: List<Size> = [] }

// The groups in `open` alternate in kind. Each is the last member of the one before it, and `last`
// is the last member of the innermost.
type Builder { open: List<OpenGroup>, last: Member }

// Where a link's left side begins: at the last operand, or at a member of an open group.
type Cut = last | member(Size, Size)

pub fn group(take operands: List<Operand>, edit choices: Choices) -> Chain {
  claim if succeeds {
    every part: Span { holders(result.node, part) == holders_in(old operands, part) }
  }

  var builder = Builder { open: [], last: Member.blank() }, leading = List<Kind>()
  for index, operand in take operands {
    invariant every part: Span {
      builder.holders(part) == holders_in((old operands)[..index], part)
    }

    link = operand.link
    if index > 0 {
      kind = link.kind else Kind.all_of
      cut = if link.reach is some(reach) {
        builder.find_cut(index - reach)
      } else {
        builder.choose_cut(kind, edit choices)
      }

      builder.cut_at(cut)
      if builder.last.start == 0 {
        if link.is_paired { leading.clear() } else { leading.push(kind) }
      }

      builder.join(kind, is_stated: link.kind is not none)
      if builder.open.size > max_nesting {
        fail ParseError.too_deep(operand.node.start() else panic("every operand names an item"))
      }
    }

    builder.last = Member {
      node: take operand.node,
      start: index,
      is_tied: index > 0 and link.is_tight,
    }
  }

  builder.close_to(0)
  Chain { node: take builder.last.node, leading: leading.reversed() }
}

pub spec fn holders_in(operands: [Operand], part: Span) -> Int {
  operands.sum(operand => holders(operand.node, part))
}

spec fn OpenGroup.holders(self, part: Span) -> Int {
  @members.sum(member => holders(member.node, part))
}

spec fn Builder.holders(self, part: Span) -> Int {
  @open.sum(open => open.holders(part)) + holders(@last.node, part)
}

fn Member.blank() -> Member { Member { node: Draft.empty(), start: 0, is_tied: false } }

// In the first reading "and" reaches back as little as it can and "or" as far as it can, which is
// the usual precedence.
fn Builder.choose_cut(self, kind: Kind, edit choices: Choices) -> Cut {
  can_cut_last = not @last.is_tied or @open.last()?.kind == kind
  at_last = if can_cut_last { 1 } else { 0 }
  count = at_last + @open.sum(open => if open.kind == kind { 0 } else { open.cuts.size })
  picked = choices.pick(count)
  var skipped = match kind {
    :all_of => picked
    :one_of => count - 1 - picked
  }

  if skipped < at_last { return :last }

  skipped -= at_last
  for level, open in reverse @open {
    if open.kind == kind { continue }
    if skipped < open.cuts.size {
      return :member(level, open.cuts[open.cuts.size - 1 - skipped])
    }

    skipped -= open.cuts.size
  }

  panic("a choice is one of those that were counted")
}

fn Builder.find_cut(self, start: Int) -> Cut {
  if @last.start == start { return :last }
  for level, open in reverse @open {
    if open.members.find_last_where(member => member.start == start) is some(position) {
      return :member(level, position)
    }
  }

  panic("no link within a settled reach goes past its start")
}

// Makes everything from the cut onward into `last`.
fn Builder.cut_at(edit self, cut: Cut) {
  claim every part: Span { @holders(part) == (old self).holders(part) }

  :member(level, position) = cut else return
  @close_to(level + 1)
  if position > 0 {
    edit open = @open[level]
    open.cuts.truncate(open.cuts.partition_point(other => other < position))
    tail = OpenGroup { kind: open.kind, is_stated: true, members: open.members.split_off(position) }
    @open.push(tail)
  }

  @close_to(@open.size - 1)
}

// Finishes the innermost groups until `depth` are left open.
fn Builder.close_to(edit self, depth: Int) {
  claim every part: Span { @holders(part) == (old self).holders(part) }
  claim if depth == 0 { @open.is_empty() }

  while @open.size > depth and @open.pop() is some(open) {
    (start, is_tied) = (open.members[0].start, open.members[0].is_tied)
    var members = List<Draft>()
    for member in take open.members { members.push(take member.node) }
    members.push(replace(edit @last.node, Draft.empty()))
    node = Draft {
      content: :group(DraftGroup { kind: open.kind, members, is_stated: open.is_stated }),
    }

    @last = Member { node, start, is_tied }
  }
}

// Moves `last` into a group of this kind, which is the innermost one if that will do.
fn Builder.join(edit self, kind: Kind, is_stated: Bool) {
  claim every part: Span { @holders(part) == (old self).holders(part) }
  claim every part: Span { holders(@last.node, part) == 0 }

  if @open.last()?.kind != kind { @open.push(OpenGroup { kind, is_stated }) }
  edit open = @open[@open.size - 1]

  // Taking a whole group breaks no tie, so a link always has some cut to choose.
  if open.members.is_empty() or not @last.is_tied { open.cuts.push(open.members.size) }
  open.members.push(replace(edit @last, Member.blank()))
}
