// Rule 6, where a semicolon in place of a line break would let in what was ruled out.

import prose_lists
import ./helpers { readings, settled }

const breaks: List<Text> = ["\n", "\r\n- ", " \r\r\t• ", "\n.\n* "]

fn with_role(is_wanted: fn(prose_lists.Role) -> Bool) -> List<Text> {
  prose_lists.english_words.filter(word => is_wanted(word.role)).map(word => word.text)
}

test "an except that ends its line takes the lines after it" {
  (gap, mark) = (each(breaks), each("", ":", ",", "—"))
  for word in with_role(role => role is :excepts | :excepts_from_all) {
    expect settled("fruit, {word}{mark}{gap}figs{gap}dates") == "fruit except(all(figs | dates))"
    expect settled("fruit ({word}{mark}{gap}figs{gap}dates){gap}nuts")
      == "all(fruit except(all(figs | dates)) | nuts)"
  }
}

test "so does a without, or any negating word with a colon" {
  gap = each(breaks)
  words = with_role(role => role is :negates_after_item)
    + with_role(role => role is :negates | :negates_after_item).map(word => "{word}:")
  for word in words {
    expect settled("{word}{gap}nuts{gap}dairy") == "none(nuts | dairy)"
    expect settled("tea{gap}{word}{gap}nuts{gap}dairy") == "all(tea | none(nuts | dairy))"
    expect settled("pie ({word}{gap}nuts{gap}dairy){gap}tea")
      == "all(pie details(none(nuts | dairy)) | tea)"
    expect settled("fruit except figs, {word}{gap}nuts") == "all(fruit except(figs) | none(nuts))"
  }

  expect settled("burger without{gap}onions{gap}pickles")
    == "burger details(none(onions | pickles))"
}

test "a line of an exception or a negation goes on after a conjunction" {
  gap = each(breaks)
  expect settled("fruit except figs and{gap}dates{gap}nuts")
    == "all(fruit except(all(figs | dates)) | nuts)"
  expect settled("no nuts or{gap}dairy OR{gap}eggs{gap}tea")
    == "all(none(nuts | dairy | eggs) | tea)"
  expect settled("no nuts (a; b), or{gap}dairy") == "none(nuts details(all(a | b)) | dairy)"
  expect readings("no nuts and{gap}dairy") == readings("no nuts and dairy")
}

test "a negation goes on at a nor on either side of the break" {
  gap = each(breaks)
  expect settled(each("neither tea nor{gap}coffee", "neither tea{gap}nor coffee"))
    == "none(tea | coffee)"
}

test "any other line ends as it would at a semicolon" {
  phrase = each(
    "yes\nno\nmaybe",
    "always\nnever\nnot\nneither\nboth",
    "order no:\n5",
    "tea OR\ncoffee",
    "no nuts\ntea OR\ncoffee",
    "no nuts; tea OR\ncoffee",
    "pie (no nuts) OR\ntea",
    "no\nnor x",
    "a except b\nnor c",
    "a except b nor\nc",
    "including\nexcluding\nor exempt",
    "with\nwithout\netc.",
    "no nuts OR\nanything but pork",
    "without,\nwith",
    "a (b except\n), c",
  )
  expect readings(phrase) == readings(phrase.replace("\n", "; "))
}

test "a conjunction that no exception or negation holds is read as if it began the next line" {
  line = each("tea", "no nuts\ntea", "no nuts; tea", "pie (no nuts)")
  next = each("coffee", "anything but pork")
  expect readings("{line} or\n{next}") == readings("{line}; or {next}")
}

test "a word that turns out to be text still lets nothing in" {
  expect settled("no nuts or tea without:\nmilk") == "none(nuts | tea without:\nmilk)"
}

test "a semicolon after such a word is read as before" {
  expect settled("fruit except; figs") == "all(fruit except | figs)"
  expect settled("free from:; nuts") == "all(free from: | nuts)"
}
