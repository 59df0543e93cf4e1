// A line break divides as a semicolon does, and a bullet is dropped (rule 9).

import prose_lists { Span, Vocabulary }
import random
import ../helpers { all_items, nodes, pick, readings, sequences, settled, texts }
import ../phrases { vocabulary }
import ./layout { breaks, bullets, finished_line }

test "a line break of any kind divides items" {
  phrase = each("apples\npears\nfigs", "apples\r\npears\rfigs", "\napples\n\n  pears\nfigs\n")
  expect settled(phrase) == "all(apples | pears | figs)"
  expect nodes(phrase)[0].content is :group(group) and not group.is_stated
}

test "other whitespace doesn't" {
  phrase = "dark{each(" ", "\t", "\u{b}", "\u{c}", "\u{85}", "\u{2028}")}blue"
  expect settled(phrase) == phrase
}

test "spans count the line breaks" {
  expect nodes("\nthé\r\n  figs")[0].items().map(item => item.span)
    == [Span { start: 1, end: 5 }, Span { start: 9, end: 13 }]
}

test "lines are grouped as clauses are" {
  expect settled("Paris, France\nRome, Italy") == "all(all(Paris | France) | all(Rome | Italy))"
  expect settled("soup and bread\ntea or coffee") == "all(all(soup | bread) | one(tea | coffee))"
  expect settled("tea\ncoffee\nor milk") == "one(tea | coffee | milk)"
  expect settled("apples\npears\netc.") == "all(apples | pears) etc"
  expect settled("apples,\npears;\nfigs; dates") == "all(apples | pears | figs | dates)"
  expect settled("fruit (\nfigs\ndates\n)\nnuts") == "all(fruit details(all(figs | dates)) | nuts)"
  expect readings("a\nand b\nor c") == ["one(all(a | b) | c)", "all(a | one(b | c))"]
}

test "a line ends an exception or a negation, unless that has a colon" {
  expect settled("fruit except figs\nnuts") == "all(fruit except(figs) | nuts)"
  expect settled("no nuts\ndairy") == "all(none(nuts) | dairy)"
  expect settled("fruit except:\nfigs\ndates") == "fruit except(all(figs | dates))"
  expect settled("free from: nuts\ndairy") == "none(nuts | dairy)"
  expect settled("no nuts\nanything but pork") == "all(none(nuts)) except(pork)"
}

test "no joining word, ending or hyphen reaches across lines" {
  expect settled("gluten free\nfrom Italy") == "all(gluten free | from Italy)"
  expect settled("yes\nno\npreference") == "all(yes | no | preference)"
  expect settled("apples etc\npears") == "all(apples etc | pears)"
  expect nodes("apples etc\npears")[0].items()[0].text == "apples"
  expect settled("A-\nnon-binary") == "all(A- | non-binary)"
  expect settled("Portland OR\nSeattle WA") == "all(Portland OR | Seattle WA)"
}

test "a full stop that ends a line is dropped, as one that ends the phrase is" {
  expect settled("No onions.{each("\n", " \r\n", "\n.\n")}Extra cheese.")
    == "all(none(onions) | Extra cheese)"
  expect settled("the U.S.\nSt. Ives.\n2.5.\n") == "all(the U.S. | St. Ives | 2.5)"
  expect settled("Acme, Inc.\nAjax", Vocabulary.english(["Acme, Inc."])) == "all(Acme, Inc. | Ajax)"
  expect settled("a.; b.") == "all(a. | b)"
}

test "a known name or a quoted passage keeps its line breaks" {
  words = Vocabulary.english(["Research and Development", "Sales"])
  expect settled("Sales\nResearch and\r\nDevelopment\nSales", words)
    == "all(Sales | Research and\r\nDevelopment | Sales)"
  expect settled("\"Stop.\nGo.\"\n'Dune'") == "all(\"Stop.\nGo.\" | 'Dune')"
}

// An exception or a negation goes on to a line that begins with a conjunction.
fn may_go_on(line: Str, next: Str) -> Bool {
  (next.starts_with("and ") or next.starts_with("or "))
    and ["no ", "without", "anything but", "except"].any(word => line.contains(word))
}

test "finished lines are read as they are with semicolons between them" {
  set_time_limit(120s)
  words = vocabulary()
  var rng = random.new(2)
  for _ in 0..1500 {
    lines = List.filled_by(2 + rng.below(3), _ => finished_line(edit rng))
    var phrase = ""
    for at, line in lines {
      if rng.below(2) == 0 { phrase.add(pick(bullets, edit rng)) }
      stop = if lines.get(at + 1) is some(next) and may_go_on(line, next) {
        ";"
      } else if line.ends_with("red") and rng.below(2) == 0 {
        "."
      } else {
        ""
      }

      phrase.add(line + stop + pick(breaks, edit rng))
    }

    expect (phrase, readings(phrase, words, limit: 21))
      == (phrase, readings(lines.join("; "), words, limit: 21))
  }
}

// Each "x" and "7" has to be in one item.
test "odd lines are read or refused, and lose nothing" {
  set_time_limit(120s)
  parts: List<Text> = [
    "x", "7", "\n", "\n", "\r", " ", "- ", "-", "• ", "*", ".", ",", ";", ":", "(", ")", "\"", "'",
    " or", " and ", " except", " no", " no:", " without", " nor ", " either ", " etc", " all but",
  ]
  words = Vocabulary.english(["- 7", "x.", "7 x"])
  var rng = random.new(4)
  for _ in 0..30_000 {
    phrase = List.filled_by(rng.below(14), _ => pick(parts, edit rng)).join("")
    for reading in nodes(phrase, words) catch _ { continue } {
      spans = all_items(reading).map(item => item.span)
      for at, byte in phrase.bytes {
        if byte == '7' or (byte == 'x' and not phrase.bytes[at..].starts_with("xcept")) {
          expect (phrase, spans.count(span => span.start <= at < span.end)) == (phrase, 1)
        }
      }
    }
  }
}

test "a bullet isn't part of its item" {
  phrase = each("- apples\n- pears", "• apples\n  * pears", "\r\n\t-\tapples\r\u{a0}•   pears")
  expect settled(phrase) == "all(apples | pears)"
  expect settled("{each("", " ", "\n")}- apples") == "apples"
}

test "spans count the bullets" {
  expect nodes("- apples\n- pears")[0].items().map(item => item.span)
    == [Span { start: 2, end: 8 }, Span { start: 11, end: 16 }]
  expect nodes("• figs")[0].items()[0].span == Span { start: 4, end: 8 }
}

test "an item starts after its bullet" {
  phrase = "- vegetarian\n- no nuts\n- no dairy"
  expect settled(phrase) == "all(vegetarian | none(nuts) | none(dairy))"
  expect texts(nodes(phrase)[0].ruled_out()) == ["nuts", "dairy"]
  expect settled("- either tea or coffee\n- or milk\n- etc.") == "one(one(tea | coffee) | milk) etc"
}

test "a line with just a bullet is blank" {
  expect settled("- \n- apples\n- \n- pears\n- ") == "all(apples | pears)"
  expect nodes("- ")[0].is_empty()
}

test "a bullet comes first on its line, and has a space or a tab after it" {
  expect settled("-10\n-5") == "all(-10 | -5)"
  expect settled("red - large\nblue - small") == "all(red - large | blue - small)"
  expect settled("- - a\n* -5; - b") == "all(- a | -5 | - b)"
  expect settled("-\n*\u{a0}a\n-- b\n•") == "all(- | *\u{a0}a | -- b | •)"
}

test "numbering and other marks stay in the text" {
  expect settled("1. apples\n2. pears") == "all(1. apples | 2. pears)"
  mark = each("+", "–", "\u{2010}", "·", "a)")
  expect settled("{mark} x\n{mark} y") == "all({mark} x | {mark} y)"
}

test "a known name or a quoted passage keeps what looks like a bullet" {
  expect settled("- \"a\n- b\"\n- c") == "all(\"a\n- b\" | c)"
  expect settled("* NSYNC\n* Blur", Vocabulary.english(["*NSYNC"])) == "all(* NSYNC | Blur)"
  expect settled("- Coca\n- Cola", Vocabulary.english(["Coca-Cola"])) == "Coca\n- Cola"
}

test "a bullet isn't taken for the hyphen of a compound" {
  expect settled("- twenty\n- five") == "all(twenty | five)"
  expect settled("- sold out\n- of course") == "all(sold out | of course)"
  expect settled("- five- or twenty-five-year\n- in- or out-of-state")
    == "all(one(five-year | twenty-five-year) | one(in-state | out-of-state))"
}

// Several of these would make a joining word or a compound with another, if they were on one line.
const plain_items: List<Text> = [
  "red", "thé vert", "twenty", "five", "out", "of", "free", "from", "as", "well as", "-5", "pre-",
  "-run", "1. tea", "1,000", "U.S.", "a - b", "\"x, y\"", "kids' toys", "*",
]

test "plain items on lines are those items, with any bullets and line breaks" {
  words = Vocabulary.english()
  var rng = random.new(1)
  for items in sequences(plain_items, up_to: 3) {
    if items.size < 2 { continue }
    for has_bullets in [false, true] {
      var phrase = "", spans = List<Span>()
      for item in items {
        if has_bullets { phrase.add(pick(bullets, edit rng)) }
        spans.push(Span { start: phrase.size, end: phrase.size + item.size })
        phrase.add(item)

        // With a space after it, this item would be a bullet.
        phrase.add(if item == "*" { "\n" } else { pick(breaks, edit rng) })
      }

      found = nodes(phrase, words)
      expect (phrase, found.map(node => "{node}")) == (phrase, ["all({items.join(" | ")})"])
      expect found[0].items().map(item => item.span) == spans
    }
  }
}
