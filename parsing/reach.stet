// Decides how far a negation such as "no nuts, dairy or eggs" reaches.

import ./chain { Operand }
import ./choices { Choices }
import ./exceptions
import ./hyphens
import ./negations { Word }
import ./pairs
import ./terms { Negation, Term }
import ./tokens { Source }
import ./tree { Item, Node, Span }

// Sets `negation` on each term at which a none-of group begins. One that has several ends is a
// choice, and the first reading takes the longest.
pub fn mark(edit list: [Term], source: Source, edit choices: Choices) {
  if not list.any(term => term.tokens.any(negations.is_negating)) { return }

  is_excepted = exceptions.find_excepted(list, source.phrase)
  words = negations.find_words(list, is_excepted, source.phrase)
  survey = Survey { list, is_excepted, words, source }
  for at, negation in survey.walk(count => choices.pick(count)) { list[at].negation = negation }
}

// What's known about each term of a list, however far its negations reach.
type Survey { list: [Term], is_excepted: [Bool], words: [Word?], source: read Source }

// Returns the negation that begins at each term.
fn Survey.walk(self, pick: fn(Size) -> Size) -> List<Negation?> {
  var found = List<Negation?>.filled(@list.size, none), end = 0
  for at in 0..@list.size {
    if at < end { continue }
    word = @words[at] else continue
    ends = @ends(at, word, @stop(at, word))
    end = ends[pick(ends.size)]
    found[at] = Negation { word: word.at, subject: word.subject, size: end - at }
  }

  found
}

// Returns the position of the first term that the negation at `start` can't reach.
fn Survey.stop(self, start: Size, word: Word) -> Size {
  var end = start + 1
  while end < @list.size and not @is_excepted[end] and not @stops_before(end, word) { end += 1 }
  end
}

fn Survey.stops_before(self, at: Size, word: Word) -> Bool {
  if word.has_colon { return false }
  term = @list[at]
  if term.begins_clause { return true }

  // The item after a "nor" is in the group, whatever words it has.
  before_word = term.tokens[term.aside_size()..@words[at]?.at else term.tokens.size]
  if before_word.any(negations.is_nor) { return false }
  if word.begins_item {
    @words[at]?.begins_item == true or negations.begins_brackets(term.tokens, @source.phrase)
  } else {
    @words[at] is not none or negations.is_in_brackets(term.tokens, @source.phrase)
  }
}

// Returns the positions at which the negation at `start` may end, longest first.
fn Survey.ends(self, start: Size, word: Word, stop: Size) -> List<Size> {
  if word.has_colon or stop == start + 1 { return [stop] }

  members = negations.members(@list[start..stop], word.at, @source.phrase)
  var ends: List<Size> = [stop]
  for left_out in early_ends(members, word.begins_item, @source) { ends.push(stop - left_out) }

  // In "no nuts, tea without: milk; sugar", the rival that ends at the comma negates the sugar. So
  // the first rival has to as well.
  for at in ends[ends.size - 1]..stop {
    if @words[at] is some(later) and later.has_colon {
      farther = @stop(at, later)
      if farther > stop { ends.insert(0, farther) }
      break
    }
  }

  ends
}

// Returns how many members each early end leaves to the list outside, fewest first.
fn early_ends(members: [Term], begins_item: Bool, source: Source) -> List<Size> {
  can_begin = find_untied(members, source)
  var found = List<Size>()
  for at in reverse 1..members.size {
    term = members[at]
    if has_nor(term) or (begins_item and term.link.kind == :one_of) { break }
    if can_begin[at] and (term.link.has_punctuation or term.link.kind == :all_of) {
      found.push(members.size - at)
    }
  }

  found
}

// Whether a term follows a "nor", or ends as "seeds (nor nuts)" does.
fn has_nor(term: Term) -> Bool {
  term.is_after_nor
    or (term.tokens is [_, .., last]
      and last.symbol is :brackets([first, _, ..])
      and negations.is_nor(first))
}

// Says which members name an item that neither a pair nor a hyphen ties to the one before it.
fn find_untied(members: [Term], source: Source) -> List<Bool> {
  var operands = List<Operand>(), positions = List<Size>()
  for at, term in members {
    if not negations.is_blank(term.tokens, source.phrase) {
      operands.push(sketch(term, source.phrase))
      positions.push(at)
    } else if edit operands.get(operands.size - 1) is some(last) {
      last.ending = last.ending else term.link.kind
    }
  }

  var is_untied = List.filled(members.size, false)
  for at in positions { is_untied[at] = true }
  for (opener, partner) in pairs.settle(edit operands, source.phrase) {
    for at in positions[opener + 1..partner + 1] { is_untied[at] = false }
  }

  hyphens.restore(edit operands, source)
  for index, operand in operands {
    if operand.node.content is :item(item) and item.shared is some(shared) {
      is_untied[positions[if shared.start < item.span.start { index } else { index + 1 }]] = false
    }
  }

  is_untied
}

// Returns as much of a term as pairs and hyphens look at, which leaves out its details.
fn sketch(term: Term, phrase: Str) -> Operand {
  var tokens = term.tokens
  if tokens is [_, .., last]
      and last.symbol is :brackets(inside)
      and terms.has_list(inside, phrase) {
    tokens = tokens[..tokens.size - 1]
  }

  while tokens is [only] and only.symbol is :brackets(inside) and not inside.is_empty() {
    if terms.has_list(inside, phrase) { break }
    tokens = inside
  }

  span = Span { start: tokens[0].span.start, end: tokens[tokens.size - 1].span.end }
  node = Node { content: :item(Item { text: phrase[span.start..span.end], span }) }
  Operand { link: term.link, node, opener: term.opener() }
}
