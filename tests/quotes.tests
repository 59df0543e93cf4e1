import prose_lists { Vocabulary }
import ./helpers { sequences, settled }

test "a quoted passage is never split" {
  passage = each(
    `"War and Peace; or, not"`,
    `" a, b "`,
    "'a, b'",
    "“a, b”",
    "‘a, b’",
    "„a, b“",
    "„a, b”",
    "« a, b »",
    "「a, b」",
  )

  expect settled(passage) == passage
  expect settled("x, the {passage} one or {passage}") == "one(x | the {passage} one | {passage})"
  expect settled("{passage},{passage}") == "all({passage} | {passage})"
}

test "single angle marks and white corner brackets quote too" {
  expect settled("‹a, b› or 『c; d』") == "one(‹a, b› | 『c; d』)"
  expect settled("Home › Shoes, Bags") == "all(Home › Shoes | Bags)"
}

test "marks inside a passage don't end it" {
  passage = each(
    `"a "b, c" d, e"`,
    "“a “b, c” d, e”",
    `“12" pipe, red”`,
    `"a « b, c"`,
    `"a ("b, c") d"`,
    `"a "$5, c" d"`,
    `""a, b""`,
    `"a ["#1, c"] d"`,
    `"a;"@b, c" d"`,
    "'THE BOYS' CLUB, LEEDS'",
    "‘a 'b, c' d, e’",
    "'Ben's, and Jerry's'",
    "'fish 'n' chips, peas'",
    "'the boys' and girls' club, Leeds'",
  )

  expect settled("{passage} or x") == "one({passage} | x)"
}

test "the apostrophe of a shortened word doesn't end a passage" {
  passage = each("‘Rock ’n’ Roll, Live’", "'Singin' and Dancin' Tonight'")
  expect settled("{passage} or x") == "one({passage} | x)"
}

test "a mark that could open an inner passage closes the outer one if nothing else does" {
  expect settled(`"Hello,"he said, x`) == `all("Hello,"he said | x)`
  expect settled("'a, b,'(1815), x") == "all('a, b,'(1815) | x)"
}

test "an apostrophe that opens a word doesn't split a later passage" {
  expect settled("'tis ('$5, c'), x") == "all('tis ('$5, c') | x)"
}

test "apostrophes and inch marks quote nothing" {
  expect settled("men's, women’s and kids' shoes") == "all(men's | women’s | kids' shoes)"
  expect settled("'80s, '90s and kids' music") == "all('80s | '90s | kids' music)"
  expect settled("'Emma', kids' books") == "all('Emma' | kids' books)"
  expect settled("'Emma' DVD, kids' books") == "all('Emma' DVD | kids' books)"
  expect settled("'Apollo 13' DVD, kids' books") == "all('Apollo 13' DVD | kids' books)"
  expect settled("'Thriller' or Guns N' Roses") == "one('Thriller' | Guns N' Roses)"
  expect settled("'Emma' DVD, rockin' chair, 6' pole")
    == "all('Emma' DVD | rockin' chair | 6' pole)"
  expect settled("rock 'n' roll, kids' music") == "all(rock 'n' roll | kids' music)"
  expect settled("the U.S.'s, kids' maps") == "all(the U.S.'s | kids' maps)"
  expect settled("'cats' and 'dogs'") == "all('cats' | 'dogs')"
  expect settled(`12" pipe, 6½" nail or 5'10" pole`) == `one(12" pipe | 6½" nail | 5'10" pole)`
}

test "a passage that's never closed is refused, unless a name accounts for its mark" {
  expect settled(`Emma, "War and Peace`) fails :unclosed_quote(6)
  expect settled("«a, “b") fails :unclosed_quote(0)
  expect settled(`x"y, "a, b"`, Vocabulary.english([`x"y`])) == `all(x"y | "a, b")`
}

test "a comma inside a closing mark divides that passage from the next" {
  expect settled(`"Emma," “Dune,” or "Ulysses"`) == `one("Emma," | “Dune,” | "Ulysses")`

  whole = each(`"Hello," he said`, `"Emma" "Dune"`, `«"a," "b"»`)
  expect settled(whole) == whole
  expect settled(`"a," "b"`, Vocabulary.english([`"a," "b"`])) == `"a," "b"`
}

fn outcome(phrase: Str, words: Vocabulary) -> Text {
  settled(phrase, words) catch :unclosed_quote(_) { "unclosed" }
}

test "marks that have an opening and a closing form all act alike, paired or not" {
  words = Vocabulary.english()
  (open, close) = each(("「", "」"), ("‹", "›"), ("『", "』"))
  parts: List<Text> = ["«", "»", "a", ",", " except "]
  for written in sequences(parts, up_to: 5) {
    phrase = written.join("")
    expect outcome(phrase.replace("«", open).replace("»", close), words)
      == outcome(phrase, words).replace("«", open).replace("»", close)
  }
}

test "a word that begins with an apostrophe doesn't undo the passage around it" {
  title = each("'Rock and Roll 'til Dawn'", "'Ready, Aim, Get 'Em'", "‘Rock and Roll ‘til Dawn’")
  expect settled(title) == title
  expect settled("'Help', 'Live, Summer of '69'") == "all('Help' | 'Live, Summer of '69')"
}

test "apostrophes in two known names make no quotation" {
  words = Vocabulary.english(["'N Sync", "Guns N' Roses"])
  expect settled("'N Sync, Queen, Guns N' Roses", words) == "all('N Sync | Queen | Guns N' Roses)"
  expect settled("anything by 'N Sync except Guns N' Roses", words)
    == "anything by 'N Sync except(Guns N' Roses)"
}

test "one of them can still be a passage's own mark" {
  title = each("'N Sync, Live'", "'N Sync's Best, Live'", "'Salt, Dunkin'")
  expect settled(title, Vocabulary.english(["'N Sync", "Dunkin'"])) == title
}

test "where marks could pair either way, the earliest that's open takes the closing mark" {
  expect settled("'tis, 'twas, 'Emma', 'Dune'") == "all('tis, 'twas, 'Emma' | 'Dune')"
  expect settled("'Emma', 'tis, 'twas") == "all('Emma' | 'tis | 'twas)"
}

const bands: List<Text> = ["'N Sync", "Guns N' Roses", "'Til Tuesday", "Dunkin'", "The Kids' Band"]

const titles: List<Text> = [
  "'Emma'",
  "'a, b' DVD",
  "'a, 'til b'",
  "'a, Get 'Em'",
  "'Live, 'N Sync'",
  "'Guns N' Roses, Live'",
]

test "a list of such names and titles has just those items" {
  words = Vocabulary.english(bands)
  gap = each(", ", " and ", "\n- ")
  for items in sequences(bands + titles + ["Queen"], up_to: 3) {
    if items.size < 2 { continue }
    expect settled(items.join(gap), words) == "all({items.join(" | ")})"
  }
}
