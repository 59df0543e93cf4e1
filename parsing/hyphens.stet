// Restores what items share through a hanging hyphen: the ending in "pre- and post-sale", and the
// beginning in "state-owned and -run".

import unicode
import ./chain { Operand }
import ./draft { Draft }
import ./pieces
import ./tokens { Source }
import ./tree { Kind, Span }

// The item that's written in full is the donor. This sets each sharer's `shared`, and leaves its
// text until the whole reading has been measured. Nothing is shared across a negating word.
pub fn restore(edit operands: [Operand], source: Source) {
  claim every part: Span {
    every at in 0..operands.size {
      if (old operands)[at].keeps(part) { operands[at].keeps(part) }
    }
  }

  if not operands.any(operand => has_hanging_hyphen(operand, source.phrase)) { return }

  var donor = operands.size - 1
  while donor > 0 {
    var first = donor
    if ending_of(operands[donor], source) is some(ending) {
      while first > 0 and share_ending(edit operands[first - 1], ending, source) { first -= 1 }
    }

    donor = first - 1
  }

  // A row is the items that took a donor's ending, the donor, and those that take its beginning.
  var row_start = 0
  donor = 0
  while donor < operands.size {
    while operands[donor].node.content is :item(item) and item.shared is not none { donor += 1 }
    var end = donor + 1
    if beginning_of(operands[donor], source) is some(beginning) {
      while end < operands.size and share_beginning(edit operands[end], beginning, source) {
        end += 1
        if operands[end - 1].node.details.any(Draft.has_negation) { break }
      }
    }

    tie(edit operands[row_start..end])
    row_start = end
    donor = end
  }
}

// Whether an operand is an item that ends or begins with a hyphen.
fn has_hanging_hyphen(operand: Operand, phrase: Str) -> Bool {
  :item(item) = operand.node.content else return false
  text = phrase[item.span.start..item.span.end]
  may_share(before: text, after: text)
}

// Whether a hyphen hangs between the texts of two neighboring items.
pub fn may_share(before: Str, after: Str) -> Bool {
  (pieces.char_before(before, before.size) is some(last) and is_hyphen(last))
    or (pieces.char_at(after, 0) is some(first) and is_hyphen(first))
}

// Items that share words belong together, whatever commas or other conjunctions are around them.
fn tie(edit sharers: [Operand]) {
  claim every part: Span {
    every at in 0..sharers.size {
      if (old sharers)[at].keeps(part) { sharers[at].keeps(part) }
    }
  }

  [kind] = Kind.all.filter(kind => sharers[1..].any(sharer => sharer.link.kind == kind)) else return
  for edit sharer in sharers[1..] {
    sharer.link.kind = kind
    sharer.link.has_punctuation = false
    sharer.link.reach = sharer.link.reach else 1
    sharer.link.is_tight = true
  }
}

// What a donor has to offer. That's found once, since thousands of items may borrow from a long
// one. `hyphen` is its first, and `words_before` counts the words up to that.
type Ending { donor: Span, hyphen: Hyphen? = none, words_before: Int = 0 }

// `span` is all of the donor that comes before its last hyphen.
type Beginning { span: Span, hyphen: Hyphen }

fn ending_of(donor: Operand, source: Source) -> Ending? {
  :item(full) = donor.node.content else return none
  plain = Ending { donor: full.span }
  hyphen = hyphens_in(source, full.span).first_where(Hyphen.is_inner) else return plain
  before = Span { start: full.span.start, end: hyphen.span.start }
  if source.phrase[before.start..before.end].find_in(opening_brackets) is not none { return plain }
  Ending { ..plain, hyphen, words_before: word_count(source, before) }
}

fn beginning_of(donor: Operand, source: Source) -> Beginning? {
  :item(full) = donor.node.content else return none
  if donor.node.details.any(Draft.has_negation) { return none }
  hyphen = try hyphens_in(source, full.span).last()
  is_in_last_word =
    not source.phrase[hyphen.span.end..full.span.end].chars.any(char => char.is_space())
  if not hyphen.is_inner() or not is_in_last_word { return none }
  Beginning { span: Span { start: full.span.start, end: hyphen.span.start }, hyphen }
}

fn share_ending(edit operand: Operand, ending: Ending, source: Source) -> Bool {
  claim every part: Span {
    if (old operand).keeps(part) { operand.keeps(part) }
  }

  :item(item) = edit operand.node.content else return false
  hyphen = hyphens_in(source, item.span).last() else return false
  if hyphen.span.end != item.span.end or not is_attached(hyphen.before) { return false }
  if operand.node.details.any(Draft.has_negation) { return false }

  stem = source.phrase[item.span.start..hyphen.span.start]
  start =
    after_prefix(source, stem, ending.donor) else ending_hyphen(stem, ending) else return false
  item.shared = Span { start, end: ending.donor.end }
  true
}

// Finds the ending of a donor with no hyphen, as in "pre- and postwar".
fn after_prefix(source: Source, stem: Str, donor: Span) -> Size? {
  (_, last_word) = unicode.split_suffix_where(stem, pieces.is_word_char)
  text = source.phrase[donor.start..donor.end]
  size = try source.vocabulary.related_prefix_size(last_word, text)
  is_followed = pieces.char_at(text, size) is some(next) and unicode.is_letter(next)
  if is_followed and not source.is_protected[donor.start + size] {
    donor.start + size
  } else {
    none
  }
}

// The donor's first hyphen may be one word later than the stem's, as in "Chicago- and New
// York-based". One that's further on, as in "A- or better in first-year courses", is unrelated.
fn ending_hyphen(stem: Str, ending: Ending) -> Size? {
  hyphen = try ending.hyphen
  if ending.words_before > unicode.words(stem).size + 1 { return none }

  // "65- or 18-25" has ranges.
  if is_digit(pieces.char_before(stem, stem.size)) and is_digit(hyphen.after) { return none }
  hyphen.span.start
}

fn share_beginning(edit operand: Operand, beginning: Beginning, source: Source) -> Bool {
  claim every part: Span {
    if (old operand).keeps(part) { operand.keeps(part) }
  }

  :item(item) = edit operand.node.content else return false
  own = hyphens_in(source, item.span).first() else return false
  if own.span.start != item.span.start or item.shared is not none { return false }

  // Before a digit it's a minus sign, except after a donor like the one in "HIV-1 and -2".
  hyphen = beginning.hyphen
  is_numbered = is_digit(own.after) and is_digit(hyphen.after) and not is_digit(hyphen.before)
  if not is_numbered and not (own.after is some(next) and unicode.is_letter(next)) { return false }

  item.shared = beginning.span
  true
}

const opening_brackets = ascii_set("([\{")

// A hyphen and its neighbors within the same item.
type Hyphen { span: Span, before: Char?, after: Char? }

fn Hyphen.is_inner(self) -> Bool { is_attached(@before) and is_attached(@after) }

// This leaves out those in known names and quoted passages.
fn hyphens_in(source: Source, span: Span) -> List<Hyphen> {
  text = source.phrase[span.start..span.end]
  var found = List<Hyphen>()
  for (start, char) in unicode.char_indices(text) {
    if not is_hyphen(char) or source.is_protected[span.start + start] { continue }
    end = start + char.utf8_size()
    found.push(Hyphen {
      span: Span { start: span.start + start, end: span.start + end },
      before: pieces.char_before(text, start),
      after: pieces.char_at(text, end),
    })
  }

  found
}

// A known name counts as one word.
fn word_count(source: Source, span: Span) -> Int {
  var count = 1, is_in_gap = false
  for (at, char) in unicode.char_indices(source.phrase[span.start..span.end]) {
    is_gap = char.is_space() and not source.is_protected[span.start + at]
    if is_gap and not is_in_gap { count += 1 }
    is_in_gap = is_gap
  }

  count
}

fn is_hyphen(char: Char) -> Bool { char is '-' | '\u{2010}' | '\u{2011}' }

fn is_attached(neighbor: Char?) -> Bool {
  neighbor is some(char) and not char.is_space() and not is_hyphen(char)
}

fn is_digit(neighbor: Char?) -> Bool { neighbor is some(char) and unicode.is_digit(char) }
