import ./helpers { nodes, readings, settled }

test "an exception at the end belongs to the whole clause" {
  word = each(" except", ", except for", " but not", " EXCL.", " other than:", "; excluding")
  expect settled("fruit and nuts{word} figs, dates or pecans")
    == "all(fruit | nuts) except(one(figs | dates | pecans))"
}

test "what's excepted isn't among the items" {
  expect nodes("fruit except figs, and nuts")[0].items().map(item => item.text) == ["fruit"]
}

test "a semicolon or a bracket ends an exception" {
  expect settled("fruit except figs, dates; nuts") == "all(fruit except(all(figs | dates)) | nuts)"
  expect settled("Mon, Tue (except holidays) or Sat") == "one(Mon | Tue except(holidays) | Sat)"
  expect settled("fruit (red, green, except limes)")
    == "fruit details(all(red | green) except(limes))"
  expect settled("a, b, (except c)") == "all(a | b) except(c)"
}

test "after a colon, or first in its brackets, an exception runs past semicolons" {
  cities = "all cities except(all(all(Paris | France) | all(Rome | Italy)))"
  expect settled("all cities except: Paris, France; Rome, Italy") == cities
  expect settled("all cities (except Paris, France; Rome, Italy)") == cities
  expect settled("fruit (except apples; pears; or figs); nuts")
    == "all(fruit except(one(apples | pears | figs)) | nuts)"
  expect settled("fruit except: figs; greens") == "fruit except(all(figs | greens))"
  expect settled("food (fruit except: figs; dates); tea")
    == "all(food details(fruit except(all(figs | dates))) | tea)"
}

test "with neither a colon nor its own brackets, it doesn't" {
  expect settled("all cities except Paris, France; Rome, Italy")
    == "all(all cities except(all(Paris | France)) | all(Rome | Italy))"
  expect settled("food (fruit except figs; nuts)") == "food details(all(fruit except(figs) | nuts))"
  expect settled("except figs; nuts") == "nuts except(figs)"
}

test "the list never resumes in an exception that runs to the end" {
  expect settled("weekdays, except: holidays, and Saturdays")
    == "weekdays except(all(holidays | Saturdays))"
  expect settled("fruit except: figs, greens except kale")
    == "fruit except(all(figs | greens) | kale)"
}

test "an exception inside that one ends at a semicolon, unless it has a colon too" {
  expect settled("x except: a; b except c; or d") == "x except(one(a | b | d) | c)"
  expect settled("x except: a; b except: c; or d") == "x except(all(a | b) | one(c | d))"
}

test "an exception that runs to the end counts whatever comes before its first item" {
  expect settled("states except: OR (Portland), WA") == "states except(all(OR (Portland) | WA))"
  expect settled("x except: ; a") == "x except(a)"
  expect settled("x (except ..., a)") == "x except(a etc)"
  expect settled("accept, except:") == "all(accept | except:)"
}

test "the list resumes after an exception that commas set off" {
  expect settled("Sun, weekdays, except holidays and strikes, or Sat")
    == "one(Sun | weekdays except(all(holidays | strikes)) | Sat)"
  expect settled("fruit, except figs, dates, and limes")
    == "fruit except(all(figs | dates | limes))"
  expect settled("fruit; except figs, and dates") == "fruit except(all(figs | dates))"
  expect settled("fruit, except figs, and so on") == "fruit except(figs etc)"
}

test "items can have exceptions of their own" {
  expect settled("fruit except figs or dates, greens except kale")
    == "all(fruit except(one(figs | dates)) | greens except(kale))"
  expect settled("fruit except figs or greens except kale")
    == "one(fruit except(figs) | greens except(kale))"
}

test "the list resumes at the item that has its own exception, and no sooner" {
  expect settled("everything except nuts, eggs and dairy except butter")
    == "all(everything except(all(nuts | eggs)) | dairy except(butter))"
  expect settled("fruit except figs, dates or limes or greens except kale")
    == "one(fruit except(one(figs | dates | limes)) | greens except(kale))"
}

test "it resumes there only if both exceptions have the same joining word" {
  expect settled("everything except nuts, eggs and dairy other than butter")
    == "everything except(all(nuts | eggs | dairy) | butter)"
  expect settled("fruit except figs, greens EXCEPT kale")
    == "all(fruit except(figs) | greens except(kale))"
  expect settled("fruit other than figs, greens Other  Than: kale")
    == "all(fruit except(figs) | greens except(kale))"
  expect settled("vegan or anything but pork, fish or everything but cod")
    == "one(vegan | anything) except(one(pork | fish | everything) | cod)"
}

test "nor does a third exception resume it by matching just one of the others" {
  word = each("except", "other than")
  expect settled("everything except nuts, dairy other than butter, eggs {word} quail")
    == "everything except(all(nuts | dairy) | all(butter | eggs) | quail)"
}

test "a clause that begins with an exception has no list to resume" {
  expect settled("anything but nuts and dairy other than butter")
    == "all() except(all(nuts | dairy) | butter)"
  expect settled("fruit (except figs, dates except medjool)")
    == "fruit except(all(figs | dates) | medjool)"
  expect settled("except a, except b, and c") == "all() except(a | all(b | c))"
}

test "the list doesn't resume in the middle of a pair, or of items that share words" {
  expect settled("x except both a and b except c") == "x except(all(a | b) | c)"
  expect settled("x except either a, b or c except d") == "x except(one(a | b | c) | d)"
  expect settled("x except pre- and post-sale except c")
    == "x except(all(pre-sale | post-sale) | c)"
  expect settled("x except state-owned or -run except c")
    == "x except(one(state-owned | state-run) | c)"
  expect settled("x except both a and b and y except c")
    == "all(x except(all(a | b)) | y except(c))"
}

test "nor does it at a comma inside one" {
  expect settled("fruit, except either figs, or dates") == "fruit except(one(figs | dates))"
  expect settled("support, except pre-, and post-sale")
    == "support except(all(pre-sale | post-sale))"
}

test "an exception's etc. stays with it" {
  expect settled("x except a, etc. except b") == "x except(a etc | b)"
}

test "a list can have several exceptions" {
  expect settled("a or b except c, d and excluding e") == "one(a | b) except(all(c | d) | e)"
  expect settled("price excluding tax excluding tips") == "price except(tax | tips)"
}

test "an exception needs no list before it, but it needs something to except" {
  expect settled("anything but nuts or dairy") == "all() except(one(nuts | dairy))"
  expect settled("accept, except") == "all(accept | except)"
  expect settled("exceptional, except-ish") == "all(exceptional | except-ish)"
}

test "except has to stand apart, and have no conjunction between it and its item" {
  expect settled("no-except x, y") == "all(no-except x | y)"
  expect settled("accept, except, or expect") == "one(accept | except | expect)"
  expect settled("accept, except, expect") == "accept except(expect)"
}

test "a comma or a dash next to except doesn't hide it" {
  expect settled("daily except, of course, Sundays and holidays")
    == "daily except(all(of course | Sundays | holidays))"
  expect settled("everything—except nuts, eggs") == "everything— except(all(nuts | eggs))"
  expect settled("everything except—nuts, eggs") == "everything except(all(nuts | eggs))"
}

test "a dash that doesn't touch except is part of the item" {
  item = each("–5", "--verbose")
  expect settled("any except {item}") == "any except({item})"
}

test "after a conjunction, anything but is an item with an exception" {
  expect settled("vegan or anything but pork") == "one(vegan | anything) except(pork)"
}

test "an exception can have rivals" {
  expect readings("x except a and b or c")
    == ["x except(one(all(a | b) | c))", "x except(all(a | one(b | c)))"]
}
