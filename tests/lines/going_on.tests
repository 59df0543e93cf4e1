// Rule 6: an exception or a negation goes on past a line break, where dividing would let in what
// was ruled out. That's after its own word, at a colon that it reaches, after a comma, and beside a
// conjunction, and the tests are in that order.

import prose_lists { Item, Span, Vocabulary }
import random
import ../helpers { nodes, pick, readings, settled, wanted }
import ../phrases { vocabulary }
import ./layout { breaks, bullets, finished_line }

const gaps: List<Text> = ["\n", "\r\n- ", " \r\r\t• ", "\n.\n* "]

fn with_role(is_wanted: fn(prose_lists.Role) -> Bool) -> List<Text> {
  prose_lists.english_words.filter(word => is_wanted(word.role)).map(word => word.text)
}

test "an except that ends its line takes the lines after it" {
  (gap, mark) = (each(gaps), each("", ":", ",", "—"))
  for word in with_role(role => role is :excepts | :excepts_from_all) {
    expect settled("fruit, {word}{mark}{gap}figs{gap}dates") == "fruit except(all(figs | dates))"
    expect settled("fruit ({word}{mark}{gap}figs{gap}dates){gap}nuts")
      == "all(fruit except(all(figs | dates)) | nuts)"
  }
}

test "so does a without, or any negating word with a colon" {
  gap = each(gaps)
  words = with_role(role => role is :negates_after_item)
    + with_role(role => role is :negates | :negates_after_item).map(word => "{word}:")
  for word in words {
    expect settled("{word}{gap}nuts{gap}dairy") == "none(nuts | dairy)"
    expect settled("tea{gap}{word}{gap}nuts{gap}dairy") == "all(tea | none(nuts | dairy))"
    expect settled("pie ({word}{gap}nuts{gap}dairy){gap}tea")
      == "all(pie details(none(nuts | dairy)) | tea)"
    expect settled("fruit except figs, {word}{gap}nuts") == "all(fruit except(figs) | none(nuts))"
  }

  expect settled("burger without{gap}onions{gap}pickles")
    == "burger details(none(onions | pickles))"
}

test "a word that turns out to be text still lets nothing in" {
  expect settled("no nuts or tea without:\nmilk") == "none(nuts | tea without:\nmilk)"
}

test "a semicolon right after such a word leaves it as text" {
  expect settled("fruit except; figs") == "all(fruit except | figs)"
  expect settled("free from:; nuts") == "all(free from: | nuts)"
}

const ruling_words: List<Text> = [
  "except", "except:", "but not", "anything but", "without", "free from:", "no:", "but never",
  "except x and", "other than x or", "no x or", "neither x nor", "without x, or",
]

test "what an unfinished line rules out is never included, whatever comes before it" {
  set_time_limit(120s)
  words = vocabulary()
  var rng = random.new(3)
  for _ in 0..1500 {
    before = finished_line(edit rng) + pick(["\n", "; ", "\n- "], edit rng)
    gap = pick(breaks, edit rng) + pick(bullets + [""], edit rng)
    phrase = "{before}{pick(ruling_words, edit rng)}{gap}nuts\ntea"
    for reading in nodes(phrase, words) {
      expect (phrase, reading.items().any(item => item.text.contains("nuts"))) == (phrase, false)
    }
  }
}

test "an exception or a negation runs on from a last colon, whose words stay an item" {
  expect settled("anything except the following:\n- nuts\n- dairy")
    == "anything except(all(the following: | nuts | dairy))"
  expect settled("free from the following:\n- nuts\n- dairy")
    == "none(the following: | nuts | dairy)"
}

test "a colon that it doesn't reach, or that doesn't end a line, changes nothing" {
  phrase = each(
    "x, except a, and these:\nb",
    "no a\nthese:\nb",
    "x (no a), these:\nb",
    "yes, no, these:\nb",
    "x except these: a\nb",
    "x except \"these:\"\nb",
    "x except a (these:\nb)\nc",
  )
  expect readings(phrase) == readings(phrase.replace("\n", "; "))
}

test "the colon of a later word that may negate is still that word's" {
  expect readings("no nuts, tea without:\nmilk\nsugar").map(text => text.replace("\n", " "))
    == readings("no nuts, tea without: milk; sugar")
  expect settled("x without a or tea without:\nb\nc")
    == "one(x details(none(a)) | tea details(none(b | c)))"
}

// The # is where a colon right after the word would go.
const colon_places: List<Text> = [
  "x except#",
  "anything but#",
  "x except a, y other than#",
  "no#",
  "x without#",
  "no a, never#",
  "no a except#",
  "x except a, no#",
  "free from: a; b except#",
  "x\nfree from#",
]

const headings: List<Text> = [
  "these:", "these :", "a or these:", "a,\nand these:", "a\nor these:", "(a, b):", "order no:",
  "a or tea without:", "\"a, b\":",
]

test "a colon that ends a line acts as one right after the word that reaches it" {
  (open, close) = each(("", ""), ("z (z; ", ")\nz"))
  rest = each("\n- c\n- d", " \r\nc, d; e", "\nc\nd except e\nf")
  for word in colon_places {
    for heading in headings {
      // The first "without" stops at the second, and so never reaches the colon.
      if word == "x without#" and heading.ends_with("without:") { continue }
      form = "{open}{word} {heading}{rest}{close}"
      expect (form, readings(form.replace("#", ""))) == (form, readings(form.replace("#", ":")))
    }
  }
}

test "an exception or a negation goes on after a comma, and before a conjunction" {
  expect settled(each("no nuts,\ndairy,\nor eggs", "- no nuts,\n- dairy,\n- or eggs"))
    == "none(nuts | dairy | eggs)"
  expect settled("no nuts\nor dairy") == "none(nuts | dairy)"
  expect settled("anything except nuts,\ndairy,\neggs")
    == "anything except(all(nuts | dairy | eggs))"
  expect settled("fruit except figs\nor dates") == "fruit except(one(figs | dates))"
}

test "a comma inside a closing mark counts as ending its line" {
  expect settled("books except \"Emma,\"\n\"Dune\"") == `books except(all("Emma," | "Dune"))`
}

test "a line of an exception or a negation goes on after a conjunction" {
  gap = each(gaps)
  expect settled("fruit except figs and{gap}dates{gap}nuts")
    == "all(fruit except(all(figs | dates)) | nuts)"
  expect settled("no nuts or{gap}dairy OR{gap}eggs{gap}tea")
    == "all(none(nuts | dairy | eggs) | tea)"
  expect settled("no nuts (a; b), or{gap}dairy") == "none(nuts details(all(a | b)) | dairy)"
  expect readings("no nuts and{gap}dairy") == readings("no nuts and dairy")
}

test "items share an ending across a break at which a negation goes on" {
  phrase = "no pre- or\npost-sale calls"
  expect settled(phrase) == "none(pre-sale calls | post-sale calls)"
  expect nodes(phrase)[0].ruled_out() == [
    Item {
      text: "pre-sale calls",
      span: Span { start: 3, end: 7 },
      shared: Span { start: 15, end: 26 },
    },
    Item { text: "post-sale calls", span: Span { start: 11, end: 26 } },
  ]
}

test "an exception goes on over lines of quoted titles" {
  expect settled("any title except 'Rock and Roll 'til Dawn',\n\"War and Peace\"\nor 'Emma'")
    == `any title except(one('Rock and Roll 'til Dawn' | "War and Peace" | 'Emma'))`
}

test "a negation goes on at a nor on either side of the break" {
  gap = each(gaps)
  expect settled(each("neither tea nor{gap}coffee", "neither tea{gap}nor coffee"))
    == "none(tea | coffee)"
}

test "a conjunction alone on its line carries an exception past a word that's text" {
  expect settled("except tea or coffee without\nor\nmilk")
    == "all() except(one(tea | coffee without | milk))"
  expect settled("no nuts\nany state except\nor\nwa")
    == "all(none(nuts) | any state except(all(or | wa)))"
}

test "a negation that goes on has the rivals that it has on one line" {
  expect readings("no onions,\nextra cheese")
    == ["none(onions | extra cheese)", "all(none(onions) | extra cheese)"]
}

test "a break at which one goes on is read just as a space is" {
  start = each("no a", "x, never a", "x without a", "x except a", "x except: a")
  gap = each("\n", " \r\n- ")
  seconds: List<Text> = [
    ",_b", "_or b", " and_b", ",_or_b", "_OR b", "_or similar", ",_etc.", ",_no b",
  ]
  for link in seconds {
    for rest in ["", "_or c", ",_c", " except d,_e"] {
      form = start + link + rest
      expect (form, readings(form.replace("_", gap))) == (form, readings(form.replace("_", " ")))
    }
  }
}

test "no break parts a pair or an aside that a negation needs" {
  expect settled("either no a, (no b),\nor c") == "one(none(a) | none(b) | c)"
  expect settled("burger (no onions) or,\nfailing that, fries")
    == "one(burger details(none(onions)) | failing that, fries)"
}

// Each # becomes an item of its own, and each _ is a space at which the line may be broken.
const entries: List<Text> = [
  "#", "#", "#", "#", "no #", "no: #", "# without #", "# except #", "except #", "except,_#",
  "anything but #", "either #", "either no #", "both #", "# (no #)", "# (except #,_#)", "(no #)",
  "(#,_no #_or_#)", "# nor #", "#_or similar", "# etc.", "\"#,\"_\"#\"", "no", "without",
]

const links: List<Text> = [
  ",_", ",_", "_or_", "_and_", ",_or_", ",_and_", "_&_", "; ", ";_or_", "_or,_say,_", ",_nor ",
]

// Returns the numbers of the items that are in these texts.
fn numbers(items: [Item]) -> List<Int> {
  items.flat_map(item => item.text.split('<').filter_map(part => part.cut('>').0.to_int()))
}

test "nothing that one line rules out is included once it's broken in those places" {
  set_time_limit(120s)
  words = Vocabulary.english()
  var rng = random.new(1)
  for _ in 0..10_000 {
    var form = pick(entries, edit rng), line = "", broken = ""
    for _ in 0..=rng.below(4) { form.add(pick(links, edit rng) + pick(entries, edit rng)) }
    for at, byte in form.bytes {
      part = if byte == '#' { "<{at}>" } else if byte == '_' { " " } else { "{Char(byte)}" }
      line.add(part)
      broken.add(if byte == '_' { pick([" ", " ", "\n", "\r\n- "], edit rng) } else { part })
    }

    forbidden = numbers(nodes(line, words)[0].ruled_out())
    included = numbers(wanted(nodes(broken, words)[0]))
    expect (broken, included.filter(number => forbidden.has(number))) == (broken, [])
  }
}

test "an exception or a negation ends at any other break, and at the next negation" {
  expect settled("no onions\nextra cheese") == "all(none(onions) | extra cheese)"
  expect settled("- no nuts,\n- no dairy") == "all(none(nuts) | none(dairy))"
  expect settled("fruit except figs\nbread") == "all(fruit except(figs) | bread)"
}

test "any other line ends as it would at a semicolon" {
  phrase = each(
    "yes\nno\nmaybe",
    "always\nnever\nnot\nneither\nboth",
    "order no:\n5",
    "tea OR\ncoffee",
    "no nuts\ntea OR\ncoffee",
    "no nuts; tea OR\ncoffee",
    "pie (no nuts) OR\ntea",
    "no\nnor x",
    "a except b\nnor c",
    "a except b nor\nc",
    "including\nexcluding\nor exempt",
    "with\nwithout\netc.",
    "no nuts OR\nanything but pork",
    "without,\nwith",
    "a (b except\n), c",
  )
  expect readings(phrase) == readings(phrase.replace("\n", "; "))
}

test "a break after the list has resumed, or after a word that's text, still divides it" {
  line = each("x, except a, and b", "yes, no", "x without a, y (no b)", "x, y (no a)", "no a; b, c")
  next = each(",\nd, e", "\nor d")
  expect readings(line + next) == readings(line + next.replace("\n", ";"))
}

test "the later lines after except: are grouped as clauses are" {
  expect settled("x except:\n- a\n- b\n- or c") == "x except(one(a | b | c))"
}
