// Finds quoted passages, and tells their marks from apostrophes and inch marks.

import ./pieces
import ./tree { Span }

// A style's marks are paired without regard to those of other styles.
type Style { opener: Char, closers: Str }

const styles: [Style] = [
  Style { opener: '"', closers: "\"" },
  Style { opener: '“', closers: "”" },
  Style { opener: '„', closers: "“”" },
  Style { opener: '«', closers: "»" },
  Style { opener: '「', closers: "」" },
  Style { opener: '\'', closers: "'’" },
  Style { opener: '‘', closers: "’'" },
]

// A passage includes its marks. `unclosed` has the offsets of the opening marks that have no
// partner, apart from those that may be apostrophes.
pub data Quotes { passages: List<Span> = [], unclosed: List<Size> = [] }

// A quotation mark and its neighbors. Beyond either end of the phrase, the neighbor is a space.
type Mark { span: Span, before: Char, char: Char, after: Char }

pub fn find(phrase: Str) -> Quotes {
  var quotes = Quotes {}
  for style in styles {
    if phrase.contains("{style.opener}") { quotes.add_style(phrase, style) }
  }

  quotes
}

pub fn is_opener(text: Str) -> Bool { styles.any(style => text == "{style.opener}") }

pub fn is_closer(text: Str) -> Bool { styles.any(style => style.closers.contains(text)) }

fn Quotes.add_style(edit self, phrase: Str, style: Style) {
  // `doubtful` is the start of a passage whose closing mark may have been a plural's apostrophe, as
  // in 'the boys' club'. If another closing mark turns up, the passage goes on to that one.
  var open = List<Size>(), doubtful: Size? = none
  for mark in marks_of(phrase, style) {
    start = open.last() else doubtful
    if start is some(from) and style.closes(mark) {
      _ = open.pop()
      @add_passage(Span { start: from, end: mark.span.end })
      doubtful = if style.is_single() and mark.before is 's' | 'S' and mark.after.is_space() {
        from
      } else {
        none
      }
    } else if style.opens(mark, rest: phrase[mark.span.end..]) {
      open.push(mark.span.start)
      doubtful = none
    }
  }

  if not style.is_single() { @unclosed.append(open) }
}

// This drops the passages that the new one encloses, so that deep nesting takes linear time.
fn Quotes.add_passage(edit self, span: Span) {
  while @passages.last() is some(inner) and span.start <= inner.start and inner.end <= span.end {
    _ = @passages.pop()
  }

  @passages.push(span)
}

fn marks_of(phrase: Str, style: Style) -> List<Mark> {
  var marks = List<Mark>(), start = 0
  for char in phrase.chars {
    end = start + char.utf8_size()
    if char == style.opener or style.is_closer(char) {
      before = pieces.char_before(phrase, start) else ' '
      after = pieces.char_at(phrase, end) else ' '
      marks.push(Mark { span: Span { start, end }, before, char, after })
    }

    start = end
  }

  marks
}

fn Style.is_single(self) -> Bool { @opener is '\'' | '‘' }

fn Style.is_closer(self, char: Char) -> Bool { @closers.chars.any(closer => closer == char) }

fn Style.opens(self, mark: Mark, rest: Str) -> Bool {
  if mark.char != @opener { return false }
  if not @is_single() {
    return mark.char != '"' or not pieces.is_numeral(mark.before)
  }

  not pieces.is_word_char(mark.before)
    and mark.before is not '.' | ')'
    and not mark.after.is_space()
    and not begins_with_decade(rest)
}

fn Style.closes(self, mark: Mark) -> Bool {
  if not @is_closer(mark.char) { return false }
  if @is_single() {
    return not mark.before.is_space() and not pieces.is_word_char(mark.after)
  }

  // A straight mark at the start of a word opens a passage inside the one that's open.
  mark.char != '"' or not (mark.before.is_space() and pieces.is_word_char(mark.after))
}

// As in '80s.
fn begins_with_decade(text: Str) -> Bool { text.bytes is ['0'..='9', '0', 's', ..] }
