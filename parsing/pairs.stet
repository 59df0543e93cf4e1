// Pairs "either" with its "or" and "both" with its "and", which settles where their group begins.
// An opening word with no partner stays in its item, as in "both hands".

import ./chain { Link, Opener, Operand }
import ./tree { Kind, Span }

// Returns the positions of each pair's opening word and its partner.
pub fn settle(edit operands: [Operand]) -> List<(Size, Size)> {
  claim every part: Span {
    every at in 0..operands.size {
      if (old operands)[at].keeps(part) { operands[at].keeps(part) }
    }
  }

  // The operands whose opening words are waiting, in order. There's at most one of each kind.
  var waiting = List<(Kind, Size)>(), found = List<(Size, Size)>()

  // The kind of the pair that begins at each operand.
  var begins = List<Kind?>.filled(operands.size, none)
  for at in 1..operands.size {
    if operands[at - 1].opener is some(opener) {
      waiting.retain(((kind, _)) => kind != opener.kind)
      waiting.push((opener.kind, at - 1))
    }

    // In "either a, b or similar", the partner is in the ending.
    partner = operands[at].link.kind else operands[at].ending
    position = waiting.find_where(((kind, _)) => kind == partner) else continue
    (kind, start) = waiting.remove(position)
    if not operands[start + 1..at].all(between => can_pass(between.link, kind)) { continue }

    // Pairs can't overlap, so an opening word inside this one has missed its chance.
    waiting.truncate(position)
    drop_opener(edit operands[start])
    operands[at].link.kind = kind
    found.push((start, at))

    // In "either a, or b and c", the comma settles more than the pair would.
    if start == 0 and operands[at].link.has_punctuation { continue }
    bind(edit operands[start..at + 1], kind)
    begins[start] = kind
  }

  // In "either a or b and either c or d", the second pair ends the first.
  for at in 1..operands.size {
    edit link = operands[at - 1].link
    if link.is_paired and begins[at] == link.kind and begins[at - 1] is none {
      link.is_tight = true
    }
  }

  for at in 0..operands.size { state_kind(edit operands[at]) }
  found
}

// With no partner, the opening word in "either (tea, coffee)" says what the commas mean.
fn state_kind(edit operand: Operand) {
  claim every part: Span {
    if (old operand).keeps(part) { operand.keeps(part) }
  }

  opener = operand.opener else return
  :group(group) = edit operand.node.content else return
  if not group.is_stated and not opener.has_inner_partner {
    group.kind = opener.kind
    group.is_stated = true
  }
}

// "Either" can begin a list with commas, but "both" is for two things only.
pub fn can_pass(link: Link, kind: Kind) -> Bool {
  not link.has_punctuation or (kind == :one_of and link.kind is none)
}

fn drop_opener(edit operand: Operand) {
  claim every part: Span {
    if (old operand).keeps(part) { operand.keeps(part) }
  }

  opener = operand.opener.take() else return
  if edit operand.node.content is :item(item) and item.span.start < opener.rest < item.span.end {
    item.span.start = opener.rest
  }
}

// Makes one group of the operands from an opening word's to its partner's. Commas divide that
// group's members, and any conjunction of the other kind stays within a member.
fn bind(edit operands: [Operand], kind: Kind) {
  claim every part: Span {
    every at in 0..operands.size {
      if (old operands)[at].keeps(part) { operands[at].keeps(part) }
    }
  }

  var member_start = 0
  for at in 1..operands.size {
    edit link = operands[at].link
    is_partner = at == operands.size - 1
    if not is_partner and not link.has_punctuation {
      link.reach = 1
      continue
    }

    link.kind = kind
    link.has_punctuation = false
    link.reach = at - member_start
    link.is_tight = not is_partner
    link.is_paired = true
    member_start = at
  }
}

// The opening words that are still waiting, outermost first. This follows a clause from its start,
// for a negation that has to know what `settle` will find before the operands are made.
pub data Waiting { kinds: List<Kind> = [] }

pub fn Waiting.open(edit self, opener: Opener?) {
  kind = opener?.kind else return
  @kinds.retain(other => other != kind)
  @kinds.push(kind)
}

// Goes past a link, and returns whether that completes a pair.
pub fn Waiting.pass(edit self, link: Link) -> Bool {
  if @kinds.find_where(kind => kind == link.kind) is some(position) {
    @kinds.truncate(position)
    return true
  }

  // The commas of an "either" that's inside a "both" are its own.
  while @kinds.last() is some(kind) and not can_pass(link, kind) { _ = @kinds.pop() }
  false
}
