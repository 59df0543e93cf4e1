// An exception or a negation whose line is broken after a comma or beside a conjunction.

import prose_lists { Vocabulary }
import random
import ./helpers { nodes, pick, readings, settled, wanted }

test "it goes on after a comma, and before a conjunction and its item" {
  expect settled(each("no nuts,\ndairy,\nor eggs", "- no nuts,\n- dairy,\n- or eggs"))
    == "none(nuts | dairy | eggs)"
  expect settled("no nuts\nor dairy") == "none(nuts | dairy)"
  expect settled("anything except nuts,\ndairy,\neggs")
    == "anything except(all(nuts | dairy | eggs))"
  expect settled("fruit except figs\nor dates") == "fruit except(one(figs | dates))"
}

test "it has the rivals that it has on one line" {
  expect readings("no onions,\nextra cheese")
    == ["none(onions | extra cheese)", "all(none(onions) | extra cheese)"]
}

test "it still ends at any other break, and at the next negation" {
  expect settled("no onions\nextra cheese") == "all(none(onions) | extra cheese)"
  expect settled("- no nuts,\n- no dairy") == "all(none(nuts) | none(dairy))"
  expect settled("fruit except figs\nbread") == "all(fruit except(figs) | bread)"
}

test "it's read just as it is with a space there" {
  start = each("no a", "x, never a", "x without a", "x except a", "x except: a")
  gap = each("\n", " \r\n- ")
  seconds: List<Text> = [
    ",_b", "_or b", " and_b", ",_or_b", "_OR b", "_or similar", ",_etc.", ",_no b",
  ]
  for link in seconds {
    for rest in ["", "_or c", ",_c", " except d,_e"] {
      form = start + link + rest
      expect (form, readings(form.replace("_", gap))) == (form, readings(form.replace("_", " ")))
    }
  }
}

test "a break after the list has resumed, or after a word that's text, still divides it" {
  line = each("x, except a, and b", "yes, no", "x without a, y (no b)", "x, y (no a)", "no a; b, c")
  next = each(",\nd, e", "\nor d")
  expect readings(line + next) == readings(line + next.replace("\n", ";"))
}

test "the later clauses after except: are grouped as before" {
  expect settled("x except:\n- a\n- b\n- or c") == "x except(one(a | b | c))"
}

test "no break parts a pair or an aside that a negation needs" {
  expect settled("either no a, (no b),\nor c") == "one(none(a) | none(b) | c)"
  expect settled("burger (no onions) or,\nfailing that, fries")
    == "one(burger details(none(onions)) | failing that, fries)"
}

test "a conjunction on a line of its own carries it on past a word that's text" {
  expect settled("except tea or coffee without\nor\nmilk")
    == "all() except(one(tea | coffee without | milk))"
  expect settled("no nuts\nany state except\nor\nwa")
    == "all(none(nuts) | any state except(all(or | wa)))"
}

test "a comma inside a closing mark counts as ending its line" {
  expect settled("books except \"Emma,\"\n\"Dune\"") == `books except(all("Emma," | "Dune"))`
}

// Each # becomes an item of its own, and each _ is a space at which the line may be broken.
const entries: List<Text> = [
  "#", "#", "#", "#", "no #", "no: #", "# without #", "# except #", "except #", "except,_#",
  "anything but #", "either #", "either no #", "both #", "# (no #)", "# (except #,_#)", "(no #)",
  "(#,_no #_or_#)", "# nor #", "#_or similar", "# etc.", "\"#,\"_\"#\"", "no", "without",
]

const links: List<Text> = [
  ",_", ",_", "_or_", "_and_", ",_or_", ",_and_", "_&_", "; ", ";_or_", "_or,_say,_", ",_nor ",
]

// Returns the numbers of the items that are in these texts.
fn numbers(items: [prose_lists.Item]) -> List<Int> {
  items.flat_map(item => item.text.split('<').filter_map(part => part.cut('>').0.to_int()))
}

test "nothing that one line rules out is included once it's broken in those places" {
  set_time_limit(120s)
  words = Vocabulary.english()
  var rng = random.new(1)
  for _ in 0..10_000 {
    var form = pick(entries, edit rng), line = "", broken = ""
    for _ in 0..=rng.below(4) { form.add(pick(links, edit rng) + pick(entries, edit rng)) }
    for at, byte in form.bytes {
      part = if byte == '#' { "<{at}>" } else if byte == '_' { " " } else { "{Char(byte)}" }
      line.add(part)
      broken.add(if byte == '_' { pick([" ", " ", "\n", "\r\n- "], edit rng) } else { part })
    }

    forbidden = numbers(nodes(line, words)[0].ruled_out())
    included = numbers(wanted(nodes(broken, words)[0]))
    expect (broken, included.filter(number => forbidden.has(number))) == (broken, [])
  }
}
