import prose_lists { Span, Vocabulary }
import ./helpers { nodes, readings, settled }

test "a line break of any kind divides items" {
  phrase = each("apples\npears\nfigs", "apples\r\npears\rfigs", "\napples\n\n  pears\nfigs\n")
  expect settled(phrase) == "all(apples | pears | figs)"
  expect nodes(phrase)[0].content is :group(group) and not group.is_stated
}

test "other whitespace doesn't" {
  phrase = "dark{each(" ", "\t", "\u{b}", "\u{c}", "\u{85}", "\u{2028}")}blue"
  expect settled(phrase) == phrase
}

test "spans count the line breaks" {
  expect nodes("\nthé\r\n  figs")[0].items().map(item => item.span)
    == [Span { start: 1, end: 5 }, Span { start: 9, end: 13 }]
}

test "lines are grouped as clauses are" {
  expect settled("Paris, France\nRome, Italy") == "all(all(Paris | France) | all(Rome | Italy))"
  expect settled("soup and bread\ntea or coffee") == "all(all(soup | bread) | one(tea | coffee))"
  expect settled("tea\ncoffee\nor milk") == "one(tea | coffee | milk)"
  expect settled("apples\npears\netc.") == "all(apples | pears) etc"
  expect settled("apples,\npears;\nfigs; dates") == "all(apples | pears | figs | dates)"
  expect settled("fruit (\nfigs\ndates\n)\nnuts") == "all(fruit details(all(figs | dates)) | nuts)"
  expect readings("a\nand b\nor c") == ["one(all(a | b) | c)", "all(a | one(b | c))"]
}

test "a line ends an exception or a negation, unless that has a colon" {
  expect settled("fruit except figs\nnuts") == "all(fruit except(figs) | nuts)"
  expect settled("no nuts\ndairy") == "all(none(nuts) | dairy)"
  expect settled("fruit except:\nfigs\ndates") == "fruit except(all(figs | dates))"
  expect settled("free from: nuts\ndairy") == "none(nuts | dairy)"
  expect settled("no nuts\nanything but pork") == "all(none(nuts)) except(pork)"
}

test "no joining word, ending or hyphen reaches across lines" {
  expect settled("gluten free\nfrom Italy") == "all(gluten free | from Italy)"
  expect settled("yes\nno\npreference") == "all(yes | no | preference)"
  expect settled("apples etc\npears") == "all(apples etc | pears)"
  expect nodes("apples etc\npears")[0].items()[0].text == "apples"
  expect settled("A-\nnon-binary") == "all(A- | non-binary)"
  expect settled("Portland OR\nSeattle WA") == "all(Portland OR | Seattle WA)"
}

test "a full stop that ends a line is dropped, as one that ends the phrase is" {
  expect settled("No onions.{each("\n", " \r\n", "\n.\n")}Extra cheese.")
    == "all(none(onions) | Extra cheese)"
  expect settled("the U.S.\nSt. Ives.\n2.5.\n") == "all(the U.S. | St. Ives | 2.5)"
  expect settled("Acme, Inc.\nAjax", Vocabulary.english(["Acme, Inc."])) == "all(Acme, Inc. | Ajax)"
  expect settled("a.; b.") == "all(a. | b)"
}

test "a known name or a quoted passage keeps its line breaks" {
  words = Vocabulary.english(["Research and Development", "Sales"])
  expect settled("Sales\nResearch and\r\nDevelopment\nSales", words)
    == "all(Sales | Research and\r\nDevelopment | Sales)"
  expect settled("\"Stop.\nGo.\"\n'Dune'") == "all(\"Stop.\nGo.\" | 'Dune')"
}

test "a conjunction that ends a line, or has one to itself, joins the next" {
  expect settled("- a passport, or\n- a driving licence") == "one(a passport | a driving licence)"
  expect settled(each("tea or\ncoffee", "tea\nor\ncoffee")) == "one(tea | coffee)"
  expect settled("- red;\n- green; or\n- blue.") == "one(red | green | blue)"
  expect settled("- soup and bread, or\n- salad") == "one(all(soup | bread) | salad)"
  expect settled("burger (no onions) and\nfries") == "all(burger details(none(onions)) | fries)"
}

test "it's text if it doesn't stand between items" {
  phrase = each("or\ntea", "tea or\netc.", "tea or\nexcept green", "a and or\nb", "a or\n, b")
  expect readings(phrase) == readings(phrase.replace("\n", "; "))
}

test "an item before it or after it may be a conjunction in capitals" {
  expect settled("Portland, OR or\nSeattle, WA") == "one(all(Portland | OR) | all(Seattle | WA))"
  expect settled("WA or\nOR{each("", "\n")}") == "one(WA | OR)"
  expect settled("WA or\nOR except Portland") == "one(WA | OR except(Portland))"
}

test "anything but still runs to the end of brackets that a conjunction and a break come before" {
  phrase = each("vegan or\n(anything but pork; beef)", "vegan or (\nanything but pork\nbeef)")
  expect settled(phrase) == "vegan except(all(pork | beef))"
  expect settled("vegan (or\nanything but pork)") == "one(vegan | anything except(pork))"
}
