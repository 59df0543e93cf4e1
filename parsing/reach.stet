// Decides how far a negation such as "no nuts, dairy or eggs" reaches.

import ./exceptions
import ./negations { Word }
import ./terms { Negation, Term }

// Sets `negation` on each term at which a none-of group begins.
pub fn mark(edit list: [Term], phrase: Str) {
  if not list.any(term => term.tokens.any(negations.is_negating)) { return }

  is_excepted = exceptions.find_excepted(list, phrase)
  words = negations.find_words(list, is_excepted, phrase)
  for at, negation in (Survey { list, is_excepted, words, phrase }).walk() {
    list[at].negation = negation
  }
}

// What's known about each term of a list, however far its negations reach.
type Survey { list: [Term], is_excepted: [Bool], words: [Word?], phrase: Str }

// Returns the negation that begins at each term.
fn Survey.walk(self) -> List<Negation?> {
  var found = List<Negation?>.filled(@list.size, none), end = 0
  for at in 0..@list.size {
    if at < end { continue }
    word = @words[at] else continue
    end = @stop(at, word)
    found[at] = Negation { word: word.at, subject: word.subject, size: end - at }
  }

  found
}

// Returns the position of the first term that the negation at `start` can't reach.
fn Survey.stop(self, start: Size, word: Word) -> Size {
  var end = start + 1
  while end < @list.size and not @is_excepted[end] and not @stops_before(end, word) { end += 1 }
  end
}

fn Survey.stops_before(self, at: Size, word: Word) -> Bool {
  if word.has_colon { return false }
  term = @list[at]
  if term.begins_clause { return true }

  // The item after a "nor" is in the group, whatever words it has.
  before_word = term.tokens[term.aside_size()..@words[at]?.at else term.tokens.size]
  if before_word.any(negations.is_nor) { return false }
  if word.begins_item {
    @words[at]?.begins_item == true or negations.begins_brackets(term.tokens, @phrase)
  } else {
    @words[at] is not none or negations.is_in_brackets(term.tokens, @phrase)
  }
}
