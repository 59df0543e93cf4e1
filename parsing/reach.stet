// Decides how far a negation such as "no nuts, dairy or eggs" reaches.

import ./chain { Operand }
import ./draft { Draft, DraftItem }
import ./exceptions
import ./hyphens
import ./negations { Word }
import ./pairs { Waiting }
import ./terms { Negation, Term }
import ./tokens { Source }
import ./tree { Kind, Span }

// Sets `negation` on each term at which a none-of group begins, and `follows_exception`. A negation
// that has several ends is a choice, and `pick` is given their count. They come longest first.
pub fn mark(edit list: [Term], source: Source, pick: fn(Size) -> Size) {
  claim list.size == (old list).size
  claim every at, term in old list { identical(list[at].tokens, term.tokens) }

  if not list.any(term => term.tokens.any(negations.is_negating)) { return }

  is_excepted = exceptions.find_excepted(list, source.phrase)
  words = negations.find_words(list, is_excepted, source.phrase)
  var survey = Survey { list, is_excepted, words, source }
  var limits = List<Size>.filled(list.size, list.size)
  if list.any(term => term.opener() is not none) {
    survey.has_partner = Kind.all.map(kind => survey.find_partners(kind))

    // An early end can use up an "either", and so free a later negation. That one still mustn't
    // reach an item that the first reading includes.
    for start, longest in survey.walk(limits, _ => 0) {
      end = start + (longest?.size else 0)
      for at in start..end { limits[at] = end }
    }
  }

  for at, negation in survey.walk(limits, pick) {
    list[at].negation = negation
    list[at].follows_exception = at > 0 and is_excepted[at - 1] and not is_excepted[at]
  }
}

// What's known about each term of a list, however far its negations reach. `has_partner` has the
// result of `find_partners` for each kind, if the list has any opening words.
type Survey {
  list: [Term],
  is_excepted: [Bool],
  words: [Word?],
  source: read Source,
  has_partner: List<List<Bool>> = [],
}

// Returns the negation that begins at each term. None of them ends past its term's limit.
fn Survey.walk(self, limits: [Size], pick: fn(Size) -> Size) -> List<Negation?> {
  var found = List<Negation?>.filled(@list.size, none), waiting = Waiting {}, end = 0
  for at, term in @list {
    if at < end { continue }
    if term.begins_clause { waiting.kinds.clear() }
    if @is_excepted[at] { continue }
    _ = waiting.pass(term.link)
    waiting.open(term.opener())

    word = @words[at] else continue
    var ends = @ends(at, word, min(@farthest(at, word, waiting), limits[at]))
    ends.retain(other => other <= limits[at])
    end = ends[pick(ends.size)]
    least_size = ends[ends.size - 1] - at
    found[at] = Negation { word: word.at, subject: word.subject, size: end - at, least_size }
  }

  found
}

// Returns the negation's stop, or else the last conjunction that a waiting word could take.
fn Survey.farthest(self, start: Size, word: Word, waiting: Waiting) -> Size {
  stop = @stop(start, word)
  if word.has_colon { return stop }

  var end = stop
  for kind in waiting.kinds {
    partners = @partners(kind, start, word, end)
    has_later = end == stop and partners.can_go_on and @has_partner[Int(kind)][stop]
    if not has_later { end = partners.last else partners.ending else end }
  }

  end
}

// What an earlier opening word could take among a negation's terms: the last conjunction of its
// kind, or an ending such as "or similar". It can't go on if a later one is left waiting.
type Partners { last: Size? = none, ending: Size? = none, can_go_on: Bool = true }

fn Survey.partners(self, kind: Kind, start: Size, word: Word, end: Size) -> Partners {
  var found = Partners {}, inner = Waiting {}
  inner.open(Term { ..@list[start], tokens: @list[start].tokens[word.at + 1..] }.opener())
  for at in start + 1..end {
    term = @list[at]
    if not inner.pass(term.link) and term.link.kind == kind {
      if term.trails_off() { found.ending = at } else { found.last = at }
    }

    if @words[at] is not none and @is_held_by_nor(at) { found = Partners {} }
    inner.open(term.opener())
  }

  Partners { ..found, can_go_on: not inner.kinds.has(kind) }
}

// Says for each term, and for the list's end, whether an opening word that's still waiting there
// could take a conjunction, either that term's or a later one.
fn Survey.find_partners(self, kind: Kind) -> List<Bool> {
  var found = List.filled(@list.size + 1, false)
  for at, term in reverse @list {
    found[at] = if term.begins_clause {
      false
    } else if @is_excepted[at] or term.trails_off() {
      found[at + 1]
    } else if term.link.kind == kind {
      true
    } else if not pairs.can_pass(term.link, kind) or term.opener()?.kind == kind {
      false
    } else if @words[at] is some(word) and word.has_colon {
      false
    } else if @words[at] is some(word) and not @is_held_by_nor(at) {
      stop = @stop(at, word)
      partners = @partners(kind, at, word, stop)
      partners.last is not none or (partners.can_go_on and found[stop])
    } else {
      found[at + 1]
    }
  }

  found
}

// Returns the position of the first term that the negation at `start` can't reach, pairs aside.
fn Survey.stop(self, start: Size, word: Word) -> Size {
  require start < @list.size == @is_excepted.size and not @is_excepted[start]
  claim start < result <= @list.size

  // With no colon, it stays in its clause and never enters an exception. With one, it passes only
  // the exceptions that no negation ends, and its last term isn't in one.
  claim every at in start + 1..result {
    if word.has_colon {
      if @is_excepted[at] {
        at + 1 < result
      } else {
        not (@is_excepted[at - 1] and @list[at].ends_exception)
      }
    } else {
      not @is_excepted[at] and not @list[at].begins_clause
    }
  }

  claim if word.has_colon { result == @list.size or @is_excepted[result] }

  // Whatever it leaves after a colon is in an exception, until a negation ends one.
  claim if word.has_colon {
    every at in result..@list.size {
      @is_excepted[at] or any resumed in result..=at { @list[resumed].ends_exception }
    }
  }

  var end = start + 1
  for at in start + 1..@list.size {
    if word.has_colon and @is_excepted[at] { continue }
    if @stops_before(at, word) { break }
    end = at + 1
  }

  end
}

fn Survey.stops_before(self, at: Size, word: Word) -> Bool {
  term = @list[at]
  if word.has_colon { return @is_excepted[at - 1] and term.ends_exception }
  if term.begins_clause or @is_excepted[at] { return true }
  if @is_held_by_nor(at) { return false }
  if word.begins_item {
    negations.begins(term, @words[at], @source.phrase)
  } else {
    @words[at] is not none or negations.is_in_brackets(term.tokens, @source.phrase)
  }
}

// The item after a "nor" is in the group, whatever words it has.
fn Survey.is_held_by_nor(self, at: Size) -> Bool {
  term = @list[at]
  term.tokens[term.aside_size()..@words[at]?.at else term.tokens.size].any(negations.is_nor)
}

// Returns the positions at which the negation at `start` may end, longest first.
fn Survey.ends(self, start: Size, word: Word, stop: Size) -> List<Size> {
  if word.has_colon or stop == start + 1 { return [stop] }

  members = negations.members(@list[start..stop], word.at, @source.phrase)
  var ends: List<Size> = [stop]
  for left_out in early_ends(members, word.begins_item, @source) { ends.push(stop - left_out) }

  // In "no nuts, tea without: milk; sugar", the rival that ends at the comma negates the sugar. So
  // the first rival has to as well.
  for at in ends[ends.size - 1]..stop {
    if @words[at] is some(later) and later.has_colon {
      farther = @stop(at, later)
      if farther > stop { ends.insert(0, farther) }
      break
    }
  }

  ends
}

// Returns how many members each early end leaves to the list outside, fewest first.
fn early_ends(members: [Term], begins_item: Bool, source: Source) -> List<Size> {
  // An end is at a comma or an "and". It leaves no "nor" outside, nor an "or" if the negation
  // begins its item.
  claim every count in result {
    0 < count < members.size
      and (members[members.size - count].link.has_punctuation
        or members[members.size - count].link.kind == :all_of)
      and every at in members.size - count..members.size {
        not members[at].is_after_nor and not (begins_item and members[at].link.kind == :one_of)
      }
  }

  claim every at in 1..result.size { result[at - 1] < result[at] }

  can_begin = find_untied(members, source)
  var found = List<Size>()
  for at in reverse 1..members.size {
    term = members[at]
    if has_nor(term) or (begins_item and term.link.kind == :one_of) { break }
    if can_begin[at] and (term.link.has_punctuation or term.link.kind == :all_of) {
      found.push(members.size - at)
    }
  }

  found
}

// Whether a term follows a "nor", or ends as "seeds (nor nuts)" does.
fn has_nor(term: Term) -> Bool {
  term.is_after_nor
    or (term.tokens is [_, .., last]
      and last.symbol is :brackets([first, _, ..])
      and negations.is_nor(first))
}

// Says which members name an item that neither a pair nor a hyphen ties to the one before it.
fn find_untied(members: [Term], source: Source) -> List<Bool> {
  var items = sketch_items(members, source.phrase)
  hyphens.restore(edit items.operands, source)
  for index, operand in items.operands {
    if operand.node.content is :item(item) and item.shared is some(shared) {
      tied = if shared.start < item.span.start { index } else { index + 1 }
      items.is_untied[items.positions[tied]] = false
    }
  }

  take items.is_untied
}

// Says which terms name an item that no pair ties to the one before it.
pub fn find_unpaired(list: [Term], phrase: Str) -> List<Bool> {
  sketch_items(list, phrase).is_untied
}

// The items that some terms name, with their pairs settled. `positions` has each operand's term,
// and `is_untied` has an answer for each term.
type Items { operands: List<Operand>, positions: List<Size>, is_untied: List<Bool> }

fn sketch_items(list: [Term], phrase: Str) -> Items {
  var operands = List<Operand>(), positions = List<Size>()
  for at, term in list {
    if not negations.is_blank(term.tokens, phrase) {
      operands.push(sketch(term, phrase))
      positions.push(at)
    } else if edit operands.get(operands.size - 1) is some(last) {
      last.ending = last.ending else term.link.kind
    }
  }

  var is_untied = List.filled(list.size, false)
  for at in positions { is_untied[at] = true }
  for (opener, partner) in pairs.settle(edit operands) {
    for at in positions[opener + 1..partner + 1] { is_untied[at] = false }
  }

  Items { operands, positions, is_untied }
}

// Returns as much of a term as pairs and hyphens look at, which leaves out its details.
fn sketch(term: Term, phrase: Str) -> Operand {
  var tokens = term.tokens
  if tokens is [_, .., last]
      and last.symbol is :brackets(inside)
      and terms.has_list(inside, phrase) {
    tokens = tokens[..tokens.size - 1]
  }

  while tokens is [only] and only.symbol is :brackets(inside) and not inside.is_empty() {
    if terms.has_list(inside, phrase) { break }
    tokens = inside
  }

  span = Span { start: tokens[0].span.start, end: tokens[tokens.size - 1].span.end }
  node = Draft { content: :item(DraftItem { span }) }
  Operand { link: term.link, node, opener: term.opener() }
}
