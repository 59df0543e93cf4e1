// The words of a language that a list is built from.

import unicode
import ./phrase_table { PhraseTable }
import ./pieces { Piece }
import ./tree { Kind }

// What a joining word does.
pub type Role =
  // "And" and "or".
  | joins(Kind)
  // "Both" and "either", which begin a group of this kind.
  | opens(Kind)
  // "Except". It takes a colon after it, or a dash that touches it.
  | excepts
  // "Anything but". This is an "except", but after a conjunction its first word is an item too.
  | excepts_from_all
  // "Etc.", or with a kind, "and so on" and "or similar". These count only where an item could end,
  // and take any dots, "!" and "?" after them.
  | trails_off(Kind?)
  // "No", which negates at the start of an item. It takes a colon after it.
  | negates
  // "Without", which does that too, and also negates after an item's words.
  | negates_after_item
  // "Nor", which joins items within a negation.
  | joins_negated
  // "No more than", which is text in spite of the joining words in it.
  | set_phrase

// `text` may be several words. Its case and spacing don't matter.
pub data JoiningWord { text: Text, role: Role }

pub const english_words: List<JoiningWord> = with_role(:joins(:all_of), [
  "and", "&", "and also", "as well as", "along with", "together with",
])
  + with_role(:joins(:one_of), ["or", "or else", "and/or"])
  + with_role(:opens(:all_of), ["both"])
  + with_role(:opens(:one_of), ["either"])
  + with_role(:excepts, ["except", "except for", "excepting", "with the exception of", "but not"])
  + with_role(:excepts, ["excluding", "excl.", "not including", "other than", "apart from"])
  + with_role(:excepts_from_all, ["all but", "anything but", "everything but"])
  + with_role(:trails_off(none), [
    "etc", "et cetera", "etcetera", "&c", "et al", "among others", "...", "…",
  ])
  + with_role(:trails_off(:all_of), [
    "and so on", "and so forth", "and the like", "and others", "and more",
  ])
  + with_role(:trails_off(:one_of), ["or similar", "or the like", "or others"])
  + with_role(:negates, ["no", "not", "never", "neither"])
  + with_role(:negates_after_item, ["without", "with no", "but no", "but never", "free from"])
  + with_role(:joins_negated, ["nor"])
  + with_role(:set_phrase, [
    "no more than", "no less than", "no later than", "no preference", "not only", "not sure",
    "not applicable", "with or without",
  ])

// Whether a word with this role is text everywhere but in a negation.
internal fn Role.is_for_negation(self) -> Bool {
  self is :negates | :negates_after_item | :joins_negated | :set_phrase
}

pub const english_prefixes: List<List<Text>> = [
  ["pre", "peri", "intra", "ante", "mid", "post"],
  ["inter", "intra", "extra"],
  ["micro", "meso", "macro", "nano"],
  ["hyper", "hypo"],
  ["sub", "super", "supra"],
  ["over", "under"],
  ["up", "down"],
  ["in", "out"],
  ["on", "off"],
]

fn with_role(role: Role, texts: [Str]) -> List<JoiningWord> {
  texts.map(text => JoiningWord { text, role })
}

pub type VocabularyError = blank_word | has_punctuation(Text) | conflicting_roles(Text)

pub VocabularyError is Shown {
  fn text(self) -> Text {
    match self {
      :blank_word => "a joining word is blank"
      :has_punctuation(word) => "the joining word \"{word}\" has a comma, a semicolon or a bracket"
      :conflicting_roles(word) => "the joining word \"{word}\" has two different roles"
    }
  }
}

// Build one, and use it for many phrases.
pub type Vocabulary {
  internal words: PhraseTable<Role>,
  internal names: PhraseTable<Name>,
  // Two words with a hyphen between them. These are protected as names are, but only within a line.
  internal compounds: PhraseTable<Name>,
  prefixes: List<List<Text>>,
}

internal data Name {}

// Whether these are the pieces of a known name.
internal spec fn Vocabulary.knows(self, name: [Piece]) -> Bool {
  every text: [Piece] {
    if pieces.begins_with(text, name) { @names.has(text, name.size) }
  }
}

// `names` are never split, and are recognized in any case and spacing. Each list in `prefixes` has
// prefixes that can take each other's place, which shows where the ending is in "pre- and postwar".
pub fn Vocabulary.new(
  words: [JoiningWord],
  names: [Text] = [],
  prefixes: [List<Text>] = [],
) -> Vocabulary fails VocabularyError {
  claim if succeeds {
    every name in names { result.knows(pieces.split(name)) }
  }

  var vocabulary = Vocabulary {
    words: PhraseTable.new(),
    names: PhraseTable.new(),
    compounds: PhraseTable.new(),
    prefixes,
  }

  for word in words {
    phrase = pieces.split(word.text)
    if phrase.is_empty() { fail :blank_word }

    // Such a word would hide the punctuation that it holds.
    if phrase.any(piece => piece.is_punctuation()) { fail :has_punctuation(word.text) }
    if vocabulary.words.put(phrase, word.role) is some(earlier) and earlier != word.role {
      fail :conflicting_roles(word.text)
    }
  }

  for at, name in names {
    invariant every done in names[..at] { vocabulary.knows(pieces.split(done)) }

    _ = vocabulary.names.put(pieces.split(name), Name {})
  }

  vocabulary
}

pub fn Vocabulary.english(names: [Text] = []) -> Vocabulary {
  claim every name in names { result.knows(pieces.split(name)) }

  var vocabulary = Vocabulary.new(english_words, names, english_prefixes) catch _ {
    panic("the English table is valid")
  }

  for compound in english_compounds() {
    _ = vocabulary.compounds.put(pieces.split(compound), Name {})
  }

  vocabulary
}

// These keep "five- or twenty-five-year" from being given the ending "-five-year", and "in- or
// out-of-state" from being given "-of-state".
fn english_compounds() -> List<Text> {
  tens = ["twenty", "thirty", "forty", "fifty", "sixty", "seventy", "eighty", "ninety"]
  units = ["one", "two", "three", "four", "five", "six", "seven", "eight", "nine"]
  tens.flat_map(ten => units.map(unit => "{ten}-{unit}")) + ["out-of"]
}

// Returns the size of the longest prefix of `text` that can take the place of `prefix`. It has to
// be another one, or "in- and inter-state" would name the same thing twice.
internal fn Vocabulary.related_prefix_size(self, prefix: Str, text: Str) -> Size? {
  @prefixes
    .filter(family => family.any(member => unicode.equals_no_case(member, prefix)))
    .flat_map(family => family.filter(member => not unicode.equals_no_case(member, prefix)))
    .filter_map(member => prefix_size(text, member))
    .max()
}

fn prefix_size(text: Str, prefix: Str) -> Size? {
  start = text.first_chars(prefix.char_count())
  if not start.is_empty() and unicode.equals_no_case(start, prefix) { start.size } else { none }
}
