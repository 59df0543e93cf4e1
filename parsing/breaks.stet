// Decides what each line break does. It divides as a semicolon does, unless an exception or a
// negation has to go on past it, as in "anything except\nnuts" and "no nuts,\ndairy".
//
// Every rule for that is here. Later steps see just the breaks that divide, and only need to know
// which of them a conjunction crosses.

import ./negations { is_negating, is_nor }
import ./tokens { Source, Token, any_except_or_no, are_in_order, hold }
import ./tree { Span }
import ./trial { Trial }

// What a line break turns out to be.
type Verdict =
  | divider
  | space
  // A space too, under a word that has all of its items on later lines. The word at this position
  // counts as having a colon.
  | under_heading(Size)

// Rewrites one list's tokens as its line breaks require. It doesn't look inside brackets.
// `follows_item` says that the list may begin with a conjunction.
pub fn resolve(take tokens: List<Token>, source: Source, follows_item: Bool) -> List<Token> {
  claim every part: Span {
    if hold(old tokens, part) { hold(result, part) }
  }

  if not tokens.any(Token.is_line_break) { return tokens }

  make_idle_conjunctions_text(edit tokens, source.phrase)
  if any_except_or_no(tokens) {
    for at in find_running_on(tokens, source, follows_item) { imply_colon(edit tokens[at]) }
    verdicts = decide(tokens, source, follows_item)
    tokens = carry_out(tokens, verdicts)
  }

  mark_crossed(edit tokens, source.phrase)
  tokens
}

// Returns a verdict for each token that's a line break.
//
// A line may be wrapped after a comma or beside a conjunction, and that break is a space if an
// exception or a negation gets as far as it. Whether one does depends on how the whole list is
// read, so the list is first tried with every such break as a space.
fn decide(tokens: [Token], source: Source, follows_item: Bool) -> List<Verdict?> {
  possible = find_possible_wraps(tokens, source.phrase)
  unbroken = judge_all(tokens, possible, source.phrase)
  if not possible.has(true) { return unbroken }

  trial = try_reading(tokens, unbroken, source, follows_item)
  is_wrap = List.filled_by(tokens.size, at => possible[at] and is_reached(tokens[..at], trial))
  if is_wrap == possible { return unbroken }

  // Another break can still undo a negation, by parting a pair or an aside, as in "burger (no
  // onions) or,\nfailing that, fries". If so, the list is read as it would be unbroken.
  divided = judge_all(tokens, is_wrap, source.phrase)
  is_safe = try_reading(tokens, divided, source, follows_item).rules_out_as_much_as(trial)
  if is_safe { divided } else { unbroken }
}

// The tokens so far from a clause's last word for "except" or "no". `word` and `last` are
// positions, and `size` doesn't count the breaks that are spaces.
type Tail { word: Size, last: Size, size: Size }

fn judge_all(tokens: [Token], is_wrap: [Bool], phrase: Str) -> List<Verdict?> {
  var verdicts = List<Verdict?>.filled(tokens.size, none), tail: Tail? = none, is_in_item = false
  for at, token in tokens {
    if token.is_line_break() {
      verdict = judge(tokens, at, is_wrap[at], tail, phrase)
      verdicts[at] = verdict
      if verdict != :divider { continue }
    }

    // The "no" of "order no: 5" negates nothing, since it isn't at the start of an item.
    is_text = is_in_item and token.symbol is :word(:negates)
    tail = if token.symbol is :semicolon {
      none
    } else if token.is_except_or_no() and not is_text {
      Tail { word: at, last: at, size: 1 }
    } else {
      tail.map(earlier => Tail { ..earlier, last: at, size: earlier.size + 1 })
    }

    is_in_item = token.symbol is :text | :brackets(_)
  }

  verdicts
}

// Decides whether the break at `at` divides.
fn judge(tokens: [Token], at: Size, is_wrap: Bool, tail: Tail?, phrase: Str) -> Verdict {
  if is_wrap { return :space }
  line = tail else return :divider
  next = tokens.get(at + 1) else return :divider
  (word, last) = (tokens[line.word], tokens[line.last])

  if is_nor(next) and is_negating(word) and line.size > 1 { return :space }
  if not begins_item(next) { return :divider }
  if is_heading(word, last, line.size) { return :under_heading(line.word) }
  if is_nor(last) and is_negating(word) { return :space }
  if last.is_conjunction() and last.is_in_capitals(phrase) { return :space }
  :divider
}

// Whether a word has no item on its own line. A "no" with no colon is an answer in itself.
fn is_heading(word: Token, last: Token, size: Size) -> Bool {
  match size {
    1 => word.has_any_colon() or word.symbol is not :word(:negates)
    2 => word.exception is not none and last.symbol is :comma
    else => false
  }
}

fn begins_item(token: Token) -> Bool {
  token.symbol is :text | :brackets(_) | :word(:opens(_)) or is_negating(token)
}

// Removes the breaks that don't divide, and gives each heading its colon.
fn carry_out(take tokens: List<Token>, verdicts: [Verdict?]) -> List<Token> {
  claim every part: Span {
    if hold(old tokens, part) { hold(result, part) }
  }

  for verdict in verdicts {
    if verdict is some(:under_heading(word)) { imply_colon(edit tokens[word]) }
  }

  remove_spaces(tokens, verdicts)
}

fn remove_spaces(take tokens: List<Token>, verdicts: [Verdict?]) -> List<Token> {
  claim every part: Span {
    if hold(old tokens, part) { hold(result, part) }
  }

  var kept = List<Token>()
  for index, token in take tokens {
    invariant if are_in_order(old tokens) {
      are_in_order(kept) and every done in kept {
        every later in (old tokens)[index..] {
          done.span.start <= later.span.start and done.span.end <= later.span.end
        }
      }
    }

    invariant every part: Span {
      if (any done in (old tokens)[..index] { done.holds(part) }) {
        any done in kept { done.holds(part) }
      }
    }

    if not token.is_line_break() or verdicts[index] == :divider { kept.push(token) }
  }

  kept
}

fn imply_colon(edit word: Token) {
  word.colon = word.colon else :implied
  if edit word.exception is some(exception) { exception.runs_to_end = true }
}

// Finds what would be ruled out if these were the verdicts.
fn try_reading(tokens: [Token], verdicts: [Verdict?], source: Source, follows_item: Bool) -> Trial {
  var list = carry_out(tokens, verdicts)
  mark_crossed(edit list, source.phrase)
  Trial.new(list, source, follows_item)
}

// Wrapped lines, as in "no nuts,\ndairy".

fn find_possible_wraps(tokens: [Token], phrase: Str) -> List<Bool> {
  List.filled_by(tokens.size, at => may_be_wrap(tokens, at, phrase))
}

// Whether a token is a line break after a comma, or beside a conjunction that may join across it.
fn may_be_wrap(tokens: [Token], at: Size, phrase: Str) -> Bool {
  if at == 0 or not tokens[at].is_line_break() { return false }
  before = tokens[at - 1]
  if before.symbol is :comma { return true }
  if before.is_conjunction() and not before.is_in_capitals(phrase) { return true }

  next = tokens.get(at + 1) else return false
  if next.symbol is :word(:trails_off(kind)) { return kind is not none }
  if not next.is_conjunction() { return false }
  after = tokens[at + 2..].first_where(token => not token.is_line_break()) else return false
  begins_item(after) or (after.symbol is not :semicolon and not next.is_in_capitals(phrase))
}

// Whether the last item of these tokens is in an exception or a negation. An "except" with just a
// comma after it doesn't count, since as a heading it takes more lines than a space would give it.
fn is_reached(line: [Token], trial: Trial) -> Bool {
  last = line[line.size - 1]
  if last.symbol is :comma and line.get(line.size - 2)?.exception is not none { return false }
  end = if last.is_conjunction() { last.span.start } else { last.span.end }
  trial.place_before(end)?.owner is not none
}

// Colons that end a line, as in "anything except these:\nnuts".

// Returns the positions of the words that reach such a colon. It changes how far they go, so
// `decide` can't use the same trial.
fn find_running_on(tokens: [Token], source: Source, follows_item: Bool) -> List<Size> {
  first = tokens.find_where(Token.is_except_or_no) else return []
  var colons = List<Size>()
  for at in first + 1..tokens.size {
    if is_last_colon(tokens, at, source.phrase) { colons.push(at) }
  }

  if colons.is_empty() { return [] }

  unbroken = judge_all(tokens, find_possible_wraps(tokens, source.phrase), source.phrase)
  trial = try_reading(tokens, unbroken, source, follows_item)
  var owners = colons.filter_map(at => {
    place = try trial.place_before(tokens[at].span.end)

    // In "no nuts, tea without:\nmilk", the colon is the second word's in one of the rivals.
    is_own = place.is_doubtful and tokens[at].symbol is :word(:negates_after_item)
    if is_own { none } else { place.owner }
  })

  owners.dedup()
  owners.map(offset => {
    start = tokens.partition_point(token => token.span.start < offset)
    start + (tokens[start..].find_where(Token.is_except_or_no) else panic("a word begins each one"))
  })
}

// Whether a token ends its line with a colon, other than that of "except:".
fn is_last_colon(tokens: [Token], at: Size, phrase: Str) -> Bool {
  token = tokens[at]
  has_colon = token.colon == :written or phrase[token.span.start..token.span.end] == ":"
  has_colon and token.exception is none and tokens.get(at + 1)?.is_line_break() == true
}

// Conjunctions beside a break, as in "tea or\ncoffee".

// One with nothing to join is an item, as Oregon is in "not:\nOR\nWA". It has to be made text, or
// it would join the items on each side once the break had gone.
fn make_idle_conjunctions_text(edit tokens: List<Token>, phrase: Str) {
  claim every part: Span {
    if hold(old tokens, part) { hold(tokens, part) }
  }

  // How many words for "except" or "no" there have been since the last break that surely divides.
  var words = 0
  for at in 0..tokens.size {
    if tokens[at].is_conjunction() and joins_nothing(tokens, at, words, phrase) {
      tokens[at].symbol = :text
    }

    if tokens[at].is_except_or_no() { words += 1 }
    if tokens[at].symbol is :semicolon and not may_be_wrap(tokens, at, phrase) { words = 0 }
  }
}

fn joins_nothing(tokens: [Token], at: Size, earlier_words: Int, phrase: Str) -> Bool {
  begins_line = at > 0 and tokens[at - 1].is_line_break()
  ends_line = at + 1 < tokens.size and tokens[at + 1].is_line_break()
  is_in_capitals = tokens[at].is_in_capitals(phrase)
  if not begins_line and not (ends_line and is_in_capitals) { return false }
  if has_item_before(tokens, at, phrase) { return begins_line and ends_line and is_in_capitals }

  before = tokens[if begins_line { at - 2 } else { at - 1 }]
  has_item_after = tokens.get(at + 1) is some(next) and begins_item(next)
  if is_in_capitals { return before.colon == :written or not has_item_after }

  // One in lower case may have to carry on an earlier word's list, as in "except tea
  // without\nor\nx".
  earlier_words == 1 and not before.is_conjunction() and not has_item_after
}

// Sets `is_crossed` on each break whose line ends in a conjunction that joins the next.
fn mark_crossed(edit tokens: List<Token>, phrase: Str) {
  claim every part: Span {
    if hold(old tokens, part) { hold(tokens, part) }
  }

  for at in 1..tokens.size {
    if is_crossed(tokens, at, phrase) { tokens[at].is_crossed = true }
  }
}

// Whether the token at `at` is such a break. A conjunction in capitals may be an item, as it is in
// "Portland, OR\nSeattle, WA".
pub fn is_crossed(tokens: [Token], at: Size, phrase: Str) -> Bool {
  tokens[at].is_line_break()
    and tokens[at - 1].is_conjunction()
    and not tokens[at - 1].is_in_capitals(phrase)
    and has_item_before(tokens, at - 1, phrase)
}

// Whether what comes before a conjunction that's beside a line break can be an item. A word that
// needs one next can't, and "no" needs one only if the conjunction is in capitals.
fn has_item_before(tokens: [Token], at: Size, phrase: Str) -> Bool {
  last = tokens[..at].find_last_where(token => not token.is_line_break()) else return true
  may_be_item = tokens[at].is_in_capitals(phrase)
  match tokens[last].symbol {
    :word(:excepts | :excepts_from_all | :negates_after_item) => false
    :word(:negates | :joins_negated) => not may_be_item and not tokens[last].has_any_colon()
    :word(:joins(_)) => not may_be_item and tokens[last].is_in_capitals(phrase)
    :comma => tokens.get(last - 1)?.exception is none or (not may_be_item and last == at - 1)
    else => true
  }
}
