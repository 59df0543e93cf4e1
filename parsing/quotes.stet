// Finds quoted passages, and tells their marks from apostrophes and inch marks.

import unicode
import ./pieces { Piece }
import ./tree { Span }

// A style's marks are paired without regard to those of other styles.
type Style { openers: Str, closers: Str }

const styles: [Style] = [
  Style { openers: "\"", closers: "\"" },
  Style { openers: "“", closers: "”" },
  Style { openers: "„", closers: "“”" },
  Style { openers: "«", closers: "»" },
  Style { openers: "‹", closers: "›" },
  Style { openers: "「", closers: "」" },
  Style { openers: "『", closers: "』" },
  Style { openers: "'‘", closers: "'’" },
]

// A passage includes its marks. `unclosed` has the offsets of the opening marks that have no
// partner, apart from those that may be apostrophes.
pub data Quotes { passages: List<Span> = [], unclosed: List<Size> = [] }

// A quotation mark and its neighbors. Beyond either end of the phrase, the neighbor is a space.
// `word` is the key of the piece before it.
type Mark { span: Span, word: Str, before: Char, char: Char, after: Char }

// `is_named` says for each byte whether it's in a known name.
pub fn find(phrase: Str, all: [Piece], is_named: [Bool]) -> Quotes {
  claim every passage in result.passages { pieces.is_aligned(all, passage) }

  var quotes = Quotes {}
  for style in styles {
    invariant every passage in quotes.passages { pieces.is_aligned(all, passage) }

    if not style.openers.chars.any(opener => phrase.contains("{opener}")) { continue }

    var marks = marks_of(phrase, all, style)
    if style.is_single() {
      quotes.passages.append(sharing_a_mark(phrase, marks, style, is_named))
      marks.retain(mark => not is_named[mark.span.start])
    }

    // A straight mark that could do either opens an inner passage, if all of them then get closed.
    var paired = pair(phrase, marks, style, prefers_opening: true)
    if not paired.unclosed.is_empty() {
      // An unclosed single mark may be an apostrophe, so what was paired may still be right.
      if style.is_single() { quotes.passages.extend(paired.passages) }
      paired = pair(phrase, marks, style, prefers_opening: false)
    }

    if style.is_single() {
      quotes.passages.append(around_apostrophes(phrase, paired))
    } else {
      quotes.unclosed.extend(paired.unclosed)
    }

    quotes.passages.append(take paired.passages)
  }

  quotes
}

pub fn is_opener(text: Str) -> Bool { styles.any(style => style.openers.contains(text)) }

pub fn is_closer(text: Str) -> Bool { styles.any(style => style.closers.contains(text)) }

fn pair(phrase: Str, marks: [Mark], style: Style, prefers_opening: Bool) -> Quotes {
  claim every passage in result.passages { is_marked(marks, passage) }
  claim every at in result.unclosed { begins_mark(marks, at) }

  // `doubtful` is the start of a passage whose closing mark may have been an apostrophe, as in
  // 'the boys' club'. The passage goes on to any later mark that's no more likely to be one.
  var quotes = Quotes {}, open = List<Size>(), doubtful: Size? = none, doubt = 0
  for mark in marks {
    invariant every at in open { begins_mark(marks, at) }
    invariant if doubtful is some(at) { begins_mark(marks, at) }

    start = open.last() else if mark.apostrophe_rank() <= doubt { doubtful } else { none }
    if start is some(from)
        and style.closes(mark)
        and not (prefers_opening and mark.may_open(from)) {
      _ = open.pop()
      quotes.add_passage(Span { start: from, end: mark.span.end })
      doubtful = if style.is_single() and mark.after.is_space() { from } else { none }
      doubt = mark.apostrophe_rank()
    } else if style.opens(mark, rest: phrase[mark.span.end..]) {
      open.push(mark.span.start)
      doubtful = none
    }
  }

  quotes.unclosed = open
  quotes
}

// A single mark that's left open takes the closing mark of the next one that begins a word, which
// was an apostrophe after all, as in 'Rock and Roll 'til Dawn'.
fn around_apostrophes(phrase: Str, paired: Quotes) -> List<Span> {
  claim every span in result {
    paired.unclosed.has(span.start) and any inner in paired.passages { inner.end == span.end }
  }

  var found = List<Span>(), next = 0
  for inner in paired.passages {
    start = paired.unclosed.get(next) else break
    begins_word =
      phrase[inner.start..inner.end].chars.get(1) is some(char) and pieces.is_word_char(char)
    if start > inner.start or not begins_word { continue }
    found.push(Span { start, end: inner.end })
    next = paired.unclosed.partition_point(at => at < inner.start)
  }

  found
}

// The apostrophe of a known name can still stand for one of a passage's marks, as in 'N Sync,
// Live'. The other is the nearest one, and isn't in a name.
fn sharing_a_mark(phrase: Str, marks: [Mark], style: Style, is_named: [Bool]) -> List<Span> {
  claim every passage in result { is_marked(marks, passage) }

  var found = List<Span>(), opener: Size? = none
  for mark in marks {
    invariant if opener is some(at) { begins_mark(marks, at) }

    if opener is some(start) and style.closes(mark) {
      if is_named[start] != is_named[mark.span.start] {
        found.push(Span { start, end: mark.span.end })
      }

      opener = none
    } else if style.opens(mark, rest: phrase[mark.span.end..]) {
      opener = mark.span.start
    }
  }

  found
}

spec fn begins_mark(marks: [Mark], at: Int) -> Bool {
  any mark in marks { mark.span.start == at }
}

spec fn is_marked(marks: [Mark], passage: Span) -> Bool {
  begins_mark(marks, passage.start) and any mark in marks { mark.span.end == passage.end }
}

// This drops the passages that the new one encloses, so that deep nesting takes linear time.
fn Quotes.add_passage(edit self, span: Span) {
  claim every passage in @passages { passage == span or (old @passages).has(passage) }

  while @passages.last() is some(inner) and span.start <= inner.start and inner.end <= span.end {
    _ = @passages.pop()
  }

  @passages.push(span)
}

fn marks_of(phrase: Str, all: [Piece], style: Style) -> List<Mark> {
  claim every mark in result {
    any piece in all { piece.span == mark.span }
  }

  var marks = List<Mark>()
  for at, piece in all {
    char = pieces.char_at(phrase, piece.span.start) else panic("a piece isn't empty")
    if style.is_opener(char) or style.is_closer(char) {
      if style.is_single() and (is_short_and(all, at) or is_short_and(all, at - 2)) { continue }
      word = if at > 0 { all[at - 1].key[..] } else { "" }
      before = pieces.char_before(phrase, piece.span.start) else ' '
      after = pieces.char_at(phrase, piece.span.end) else ' '
      marks.push(Mark { span: piece.span, word, before, char, after })
    }
  }

  marks
}

// Whether the 'n' of "rock 'n' roll" begins at this piece. Its marks are apostrophes.
fn is_short_and(all: [Piece], at: Int) -> Bool {
  at >= 0
    and all[at..] is [first, n, last, ..]
    and first.key is "'" | "‘"
    and n.key == "n"
    and last.key == "'"
    and last.span.start - first.span.end == 1
}

fn Style.is_single(self) -> Bool { @is_opener('\'') }

fn Style.is_opener(self, char: Char) -> Bool { @openers.chars.any(opener => opener == char) }

fn Style.is_closer(self, char: Char) -> Bool { @closers.chars.any(closer => closer == char) }

fn Style.opens(self, mark: Mark, rest: Str) -> Bool {
  if not @is_opener(mark.char) { return false }
  if not @is_single() {
    return mark.char != '"' or not pieces.is_numeral(mark.before)
  }

  not pieces.is_word_char(mark.before)
    and mark.before is not '.' | ')'
    and not mark.after.is_space()
    and not begins_with_decade(rest)
}

fn Style.closes(self, mark: Mark) -> Bool {
  if not @is_closer(mark.char) { return false }
  if @is_single() {
    return not mark.before.is_space() and not pieces.is_word_char(mark.after)
  }

  // A straight mark at the start of a word opens a passage inside the one that's open.
  mark.char != '"' or not (mark.before.is_space() and pieces.is_word_char(mark.after))
}

// Whether this could open a passage inside the one that begins at `outer`, as in "a ("$5, b") c".
fn Mark.may_open(self, outer: Size) -> Bool {
  follows_gap = @before.is_space()
    or @before is '(' | '[' | '{' | ',' | ';'
    or outer + @before.utf8_size() == @span.start
  begins_word = pieces.is_word_char(@after)
    or @after is '#' | '@'
    or unicode.category(@after) is :currency_symbol | :open_punctuation
  @char is '"' | '\'' and follows_gap and begins_word
}

// Ranks how likely a closing mark is to be an apostrophe instead, as in kids', Guns N' Roses,
// singin' and 6'.
fn Mark.apostrophe_rank(self) -> Int {
  if @word.ends_with("s") or @word == "n" { return 2 }
  if @word.ends_with("in") or pieces.is_numeral(@before) { 1 } else { 0 }
}

// As in '80s.
fn begins_with_decade(text: Str) -> Bool { text.bytes is ['0'..='9', '0', 's', ..] }
