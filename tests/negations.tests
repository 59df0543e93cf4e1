import prose_lists { Span, Vocabulary }
import ./helpers { lists, nodes, readings, settled }

test "a word at the start of an item begins a none-of group" {
  word = each("no", "Not", "NEVER", "neither", "without", "with no", "but no", "Free  From")
  expect settled("{word} nuts, dairy or eggs") == "none(nuts | dairy | eggs)"
  expect lists("{word} nuts, dairy or eggs") == ([], ["nuts", "dairy", "eggs"])
}

test "the group stands in the list as one item would" {
  expect settled("vegetarian, no nuts or dairy") == "all(vegetarian | none(nuts | dairy))"
  expect settled("vegan or no dairy") == "one(vegan | none(dairy))"
  expect readings("a and b or no c") == ["one(all(a | b) | none(c))", "all(a | one(b | none(c)))"]
}

test "it ends at a semicolon, a closing bracket or the next negation" {
  expect settled("no onions; extra cheese") == "all(none(onions) | extra cheese)"
  expect settled("(no onions), extra cheese") == "all(none(onions) | extra cheese)"
  expect settled("no nuts, no eggs") == "all(none(nuts) | none(eggs))"
}

test "it's flat, and its items have no rival groupings" {
  list = each("a and b or c", "(a and b or c)", "a or (b; c)", "either (a and b or c)")
  expect settled("no {list}") == "none(a | b | c)"
  expect settled("no a or () (b and c or d)") == "none(a | b | c | d)"
  expect settled("no nuts (or seeds)") == "none(nuts | seeds)"
}

test "its items keep their spans, details and shared words" {
  expect settled("no pre- and post-sale calls") == "none(pre-sale calls | post-sale calls)"
  expect nodes("no pre- and post-sale calls")[0].ruled_out()[0].span == Span { start: 3, end: 7 }
  expect readings("no x (a and b or c)")
    == ["none(x details(one(all(a | b) | c)))", "none(x details(all(a | one(b | c))))"]
  expect lists("no fruit (figs, dates)") == ([], ["fruit", "figs", "dates"])
}

test "an etc. after its last item is the group's" {
  phrase = "fruit except figs; no nuts or seeds, etc."
  expect settled(phrase) == "all(fruit except(figs) | none(nuts | seeds) etc)"
  expect lists(phrase) == (["fruit"], ["figs", "nuts", "seeds"])
  expect settled("tea, no nuts{each(", etc.", " etc", " or similar", " (etc.)")}")
    == "all(tea | none(nuts) etc)"
}

test "a negating word has to begin its item, stand apart and have an item next" {
  expect settled("yes, no or maybe") == "one(yes | no | maybe)"
  expect settled("No. 5 or no-show socks") == "one(No. 5 | no-show socks)"
  expect settled("burger no onions") == "burger no onions"
  expect settled("no, thanks") == "all(no | thanks)"
  expect settled("no (or maybe)") == "one(no | maybe)"
  expect settled("no (except Sundays)") == "no except(Sundays)"
  expect settled("no ()") == "no ()"
  expect settled("yes, no etc.") == "all(yes | no) etc"
  expect settled("well... no") == "well... no"
}

test "it's text in an exception or a none-of group" {
  expect settled("x except a, or no b") == "x except(one(a | no b))"
  expect settled("x except: a; no b") == "x except(all(a | no b))"
  expect settled("x except (no a)") == "x except(no a)"
  expect settled("no x (no a, b)") == "none(x details(all(no a | b)))"
  expect settled("x, except a, and no b") == "all(x except(a) | none(b))"
}

test "but not and not including are still exceptions" {
  expect settled("fruit {each("but not", "not including")} figs") == "fruit except(figs)"
  expect settled("fruit but not only apples") == "fruit except(only apples)"
}

test "set phrases are text" {
  item = each("no more than 5", "No less than 5", "no later than May", "not only a", "not sure?")
  expect settled("{item}, b") == "all({item} | b)"
  expect settled("red, blue or no preference") == "one(red | blue | no preference)"
  expect settled("not applicable") == "not applicable"
  expect settled("tea with or without milk") == "tea with or without milk"
}

test "a negating word in a quoted passage or a known name is text" {
  expect settled(`"no nuts" or tea`) == `one("no nuts" | tea)`
  expect settled("No Doubt or Blur", Vocabulary.english(["No Doubt"])) == "one(No Doubt | Blur)"
}

test "a list that nests too deeply at a none-of group is refused" {
  nested = "either a or both b and ".repeat(50)
  expect settled("{nested}either c or no d") fails :too_deep(1165)
}

test "after an item's words, without makes the group a detail" {
  word = each("without", "with no", "but no", "but never", "free from")
  phrase = "burger {word} onions, fries {word} salt"
  expect settled(phrase) == "all(burger details(none(onions)) | fries details(none(salt)))"
  expect lists(phrase) == (["burger", "fries"], ["onions", "salt"])
}

test "the item keeps any details that it has" {
  expect settled("fruit (figs, dates) without seeds")
    == "fruit details(all(figs | dates) | none(seeds))"
  expect settled("(tea or coffee) without sugar") == "one(tea | coffee) details(none(sugar))"
}

test "a negation in brackets is a detail too" {
  expect settled("burger (no onions), fries") == "all(burger details(none(onions)) | fries)"
  expect settled("burger (bun without seeds)") == "burger details(bun details(none(seeds)))"
  expect settled("tea (or no drink)") == "one(tea | none(drink))"
  item = each("burger (no)", "burger (not sure)", "burger (no onions) to go", "a (b (no c) d)")
  expect settled(item) == item
}

test "a negation after an item's words ends at the next item that has any" {
  expect settled("burger without onions, fries (no salt)")
    == "all(burger details(none(onions)) | fries details(none(salt)))"
  expect settled("burger without onions or no burger")
    == "one(burger details(none(onions)) | none(burger))"
}

test "one that begins an item only ends at another that does" {
  expect settled("no dogs or cats without collars") == "none(dogs | cats without collars)"
  expect settled("no dogs or cats (no collars)") == "none(dogs | cats (no collars))"
  expect settled("no dogs or (no cats)") == "one(none(dogs) | none(cats))"
}

test "without is text where no would be" {
  expect settled("anything except bread without seeds") == "anything except(bread without seeds)"
  expect settled("x except burger (no onions)") == "x except(burger (no onions))"
  expect settled("with milk or without") == "one(with milk | without)"
  expect settled("gluten-free from Italy") == "gluten-free from Italy"
  expect settled("tea with no more than two sugars") == "tea with no more than two sugars"
  expect settled("Doctors Without Borders or Oxfam", Vocabulary.english([
    "Doctors Without Borders",
  ])) == "one(Doctors Without Borders | Oxfam)"
}

test "nothing is shared across a negating word" {
  expect settled("pre- and no post-sale") == "all(pre- | none(post-sale))"
  expect settled("state-owned but no -run") == "state-owned details(none(-run))"
  expect settled("pre- and post-sale without calls")
    == "all(pre-sale | post-sale details(none(calls)))"
  expect settled("pre- (no calls) and post-sale") == "all(pre- details(none(calls)) | post-sale)"
  expect settled("state-owned without debt, -run without debt")
    == "all(state-owned details(none(debt)) | -run details(none(debt)))"
  expect settled("a-x, -y (no z), -w") == "all(a-x | a-y details(none(z)) | -w)"
}

test "a negating word is text in an aside, and begins the item after one" {
  expect settled("tea or, without fail, coffee") == "one(tea | without fail, coffee)"
  expect settled("vegan or, failing that, no nuts or dairy")
    == "one(vegan | failing that details(none(nuts | dairy)))"
}

test "an exception right after the group is its own, and is in neither list" {
  phrase = "vegetarian, no dairy{each(" except", ", except", " except:")} butter"
  expect settled(phrase) == "all(vegetarian | none(dairy) except(butter))"
  expect lists(phrase) == (["vegetarian"], ["dairy"])
  expect settled("no dairy (except butter)") == "none(dairy) except(butter)"
  expect settled("cake without dairy except butter") == "cake details(none(dairy) except(butter))"
  expect lists("cake without dairy except butter") == (["cake"], ["dairy"])
  expect lists("no dairy (except butter) or eggs") == ([], ["dairy", "eggs"])
}

test "the list resumes after it as it does after any other" {
  expect settled("no dairy, except butter, or tea") == "one(none(dairy) except(butter) | tea)"
  expect settled("no nuts except pecans, fruit except figs")
    == "all(none(nuts) except(pecans) | fruit except(figs))"
  expect settled("fruit except figs, no nuts except pecans")
    == "all(fruit except(figs) | none(nuts) except(pecans))"
}

test "an exception to something else is still ruled out" {
  expect lists("anything but pork; no nuts") == ([], ["pork", "nuts"])
  expect lists("cake (no nuts) except cupcakes") == (["cake"], ["nuts", "cupcakes"])
  expect lists("fruit; no nuts; except figs") == (["fruit"], ["nuts", "figs"])
}

test "with a colon, a negation runs to the end or its closing bracket" {
  expect settled("free from: gluten, dairy; nuts") == "none(gluten | dairy | nuts)"
  expect settled("x; y, never : a; no b") == "all(x | all(y | none(a | no b)))"
  expect settled("cake without:a; b") == "cake details(none(a | b))"
  expect settled("cake (no: a; b); tea") == "all(cake details(none(a | b)) | tea)"
  expect settled("no: a; b except c; d") == "none(a | b except(c) | d)"
  expect settled("no: pre-; post-sale") == "none(pre- | post-sale)"
  expect settled("yes, no:") == "all(yes | no:)"
}

test "nor joins items within a negation" {
  phrase = "neither nuts, dairy{each(" nor", ", nor", " NOR")} eggs"
  expect settled(phrase) == "none(nuts | dairy | eggs)"
  expect lists(phrase) == ([], ["nuts", "dairy", "eggs"])
  expect settled("neither pre- nor post-sale") == "none(pre-sale | post-sale)"
  expect settled("neither yes, no nor maybe") == "none(yes | no | maybe)"
  expect settled("neither tea nor, of course, coffee") == "none(tea | of course | coffee)"
  expect settled(each("no (a nor b)", "no a (nor b)", "no: a; nor b")) == "none(a | b)"
  expect settled("no fruit (figs nor dates)") == "none(fruit details(one(figs | dates)))"
  expect settled("tea without milk nor coffee without sugar")
    == "tea details(none(milk | coffee without sugar))"
}

test "it's text elsewhere" {
  expect settled("NAND, NOR or a nor b") == "one(NAND | NOR | a nor b)"
  expect settled("no a; b nor c") == "all(none(a) | b nor c)"
  expect settled("no a except b nor c") == "none(a) except(b nor c)"
  expect settled("no a (except b nor c)") == "none(a) except(b nor c)"
  expect settled("no NAND or NOR") == "none(NAND | NOR)"
  expect settled("no () nor ()") == "none(() nor ())"
}

// Cutting at "nor" ties the last item to the exception before it, so that none is left to negate.
test "brackets that turn out to name nothing make no group" {
  expect settled("no (() except a, pre- nor post-sale except b)")
    == "all() except(one(a | pre-sale | post-sale) | b)"
}
