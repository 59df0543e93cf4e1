import prose_lists { JoiningWord, Vocabulary }
import ./helpers { lists, readings, settled }

test "the table of phrases" {
  expect settled("red, black and white") == "all(red | black | white)"
  expect settled("pre- and post-sale") == "all(pre-sale | post-sale)"
  expect settled("Paris, France; or Rome, Italy") == "one(all(Paris | France) | all(Rome | Italy))"
  expect settled("tea and either milk or lemon") == "all(tea | one(milk | lemon))"
  expect settled(`$1,000 or "War and Peace"`) == `one($1,000 | "War and Peace")`
  expect settled("fruit (figs, dates, etc.)") == "fruit details(all(figs | dates) etc)"
  expect settled("weekdays, except holidays, or Sundays")
    == "one(weekdays except(holidays) | Sundays)"
  expect settled("fruit except: figs; dates") == "fruit except(all(figs | dates))"
  expect settled("tea or, failing that, coffee") == "one(tea | failing that, coffee)"
  expect settled("vegetarian, no nuts or dairy") == "all(vegetarian | none(nuts | dairy))"
  expect settled("burger without onions; fries") == "all(burger details(none(onions)) | fries)"
  expect settled("no pets except guide dogs, no smoking")
    == "all(none(pets) except(guide dogs) | none(smoking))"
  expect settled("no nuts, anything but pork") == "all(none(nuts)) except(pork)"
  expect settled("- vegetarian\n- no nuts") == "all(vegetarian | none(nuts))"
  expect settled("anything except\nnuts\ndairy") == "anything except(all(nuts | dairy))"
  expect settled("no nuts,\ndairy,\nor eggs") == "none(nuts | dairy | eggs)"
  expect settled("- a passport, or\n- a licence") == "one(a passport | a licence)"
  expect settled("free from: dairy except butter; eggs") == "none(dairy except(butter) | eggs)"
  expect readings("no onions, extra cheese")
    == ["none(onions | extra cheese)", "all(none(onions) | extra cheese)"]
  expect readings("soup and bread or salad")
    == ["one(all(soup | bread) | salad)", "all(soup | one(bread | salad))"]
}

test "the limits of exceptions, asides, hyphens and apostrophes" {
  expect settled("cities except Paris; Rome") == "all(cities except(Paris) | Rome)"
  expect settled("cities except these: Paris; Rome") == "all(cities except(these: Paris) | Rome)"
  expect settled("cities except: Paris; Rome") == "cities except(all(Paris | Rome))"
  expect settled("fruit except: figs; greens") == "fruit except(all(figs | greens))"
  expect settled("fruit (except figs); greens") == "all(fruit except(figs) | greens)"
  expect settled("everything except nuts, dairy except butter")
    == "all(everything except(nuts) | dairy except(butter))"
  expect settled("everything except: nuts, dairy except butter")
    == "everything except(all(nuts | dairy) | butter)"
  expect settled("fruit except figs, greens other than kale")
    == "fruit except(all(figs | greens) | kale)"
  expect settled("fruit except figs; greens other than kale")
    == "all(fruit except(figs) | greens except(kale))"
  expect settled("everything except: dairy other than butter")
    == "everything except(dairy | butter)"
  expect settled("butter; everything except: dairy") == "all(butter | everything except(dairy))"
  expect settled("juice (except apple) in cartons") == "juice (except apple) in cartons"
  expect settled("juice in cartons (except apple)") == "juice in cartons except(apple)"
  expect settled("Portland or, Seattle wa, Boise id") == "one(Portland | Seattle wa, Boise id)"
  expect settled("tea or, if hot and fresh, coffee") == "all(tea or | all(if hot | fresh) | coffee)"
  expect settled("tea or (if hot and fresh) coffee") == "one(tea | (if hot and fresh) coffee)"
  expect settled("mid- and premium-priced") == "all(midmium-priced | premium-priced)"
  expect settled("mid- and end-of-year") == "all(mid-of-year | end-of-year)"
  expect settled("A-, non-binary") == "all(A-binary | non-binary)"
  expect settled("A-; non-binary") == "all(A- | non-binary)"
  expect settled("full- but not part-time") == "full- except(part-time)"
  expect settled("pre- or, failing that, post-sale") == "one(pre- | failing that, post-sale)"
  expect settled("red and white wine") == "all(red | white wine)"
  expect settled("WA, OR etc.") == "WA etc"
  expect settled("WA, OR, etc.") == "all(WA | OR) etc"
  expect settled(`WA, "OR" etc.`) == `all(WA | "OR") etc`
  expect settled("'Singin' the Blues, Greatest Hits'") == "all('Singin' the Blues | Greatest Hits')"
  expect settled(`"Singin' the Blues, Greatest Hits"`) == `"Singin' the Blues, Greatest Hits"`
  expect settled("'Friends' DVDs, kids' books") == "'Friends' DVDs, kids' books"
  expect settled("'Friends'\nkids' books") == "'Friends'\nkids' books"
  expect settled(`"Friends" DVDs, kids' books`) == `all("Friends" DVDs | kids' books)`
  whole = each("'til dawn, 'Emma'", "'til dawn\n'Emma'", "'Rock 'til Dawn', kids' books")
  expect settled(whole) == whole
  expect settled(`'til dawn, "Emma"`) == `all('til dawn | "Emma")`
  expect settled("'til dawn, 'Emma'", Vocabulary.english(["'til"])) == "all('til dawn | 'Emma')"
  expect settled("'N Sync, kids' books", Vocabulary.english(["'N Sync"])) == "'N Sync, kids' books"
  expect settled("'Rock 'til Dawn', kids' books", Vocabulary.english(["'til"]))
    == "all('Rock 'til Dawn' | kids' books)"
  expect settled("'N Sync, kids' books", Vocabulary.english(["'N Sync", "kids'"]))
    == "all('N Sync | kids' books)"
  expect settled("”a, b”") == "all(”a | b”)"
  expect settled("《a, b》") == "all(《a | b》)"
  expect settled("»a, b«") fails :unclosed_quote(_)
}

test "the limits of lines" {
  expect settled("either no a, and\nOR or, say, anything but b")
    == "all(either no a | all(OR or | say) except(b))"
  expect settled("dark\nblue") == "all(dark | blue)"
  expect settled("1. apples\n2. no pears") == "all(1. apples | 2. no pears)"
  expect settled("- apples\n- no pears") == "all(apples | none(pears))"
  expect settled("tea OR\ncoffee") == "all(tea OR | coffee)"
  expect settled("tea or\ncoffee") == "one(tea | coffee)"
  expect settled("fruit except these:\nfigs") == "fruit except(all(these: | figs))"
  expect settled("no WA, OR\nCA") == "none(WA | CA)"
  expect readings("no WA and OR\nCA")[0] == "all(none(WA | OR) | CA)"
  expect settled("red, green or\nblue") == "one(all(red | green) | blue)"
  expect settled("either tea or\ncoffee") == "one(either tea | coffee)"
  expect settled("pre- and\npost-sale") == "all(pre- | post-sale)"
  expect settled("fruit except these\nfigs") == "all(fruit except(these) | figs)"
  expect settled("fruit except -\nfigs") == "all(fruit except(-) | figs)"
  expect settled("no nuts\ndates\nor figs") == "one(none(nuts) | dates | figs)"
  expect settled("- burger without\n  onions\n- fries") == "burger details(none(onions | fries))"
  expect settled("- burger without onions\n- fries") == "all(burger details(none(onions)) | fries)"
  expect settled("no onions, toppings:\nham") == "none(onions | toppings: | ham)"
  expect settled("no onions\ntoppings:\nham") == "all(none(onions) | toppings: | ham)"
  expect settled("free from:\n- dairy except butter,\n- eggs")
    == "none(dairy) except(all(butter | eggs))"
  expect settled("free from:\n- dairy except butter\n- eggs") == "none(dairy except(butter) | eggs)"
  expect settled("milk or without\nor\nsugar") == "one(milk | none(or | sugar))"
  expect settled("milk or without\nor sugar") == "one(one(milk | without) | sugar)"
  expect settled("fruit except:\nfigs") == "fruit except(figs)"
  expect settled("no\nnuts") == "all(no | nuts)"
  expect settled("no:\nnuts") == "none(nuts)"
  expect settled("New\nYork", Vocabulary.english(["New York"])) == "New\nYork"
  expect settled("New;\nYork", Vocabulary.english(["New York"])) == "all(New | York)"
}

test "the limits of negations" {
  expect settled("coffee without sugar or tea") == "coffee details(none(sugar | tea))"
  expect settled("coffee (without sugar) or tea") == "one(coffee details(none(sugar)) | tea)"
  expect settled("burger no onions") == "burger no onions"
  expect settled("allergies: no nuts") == "allergies: no nuts"
  expect settled("burger, no onions") == "all(burger | none(onions))"
  expect settled("burger (no onions)") == "burger details(none(onions))"
  expect settled("no onions; extra cheese") == "all(none(onions) | extra cheese)"
  expect settled("no nuts; dairy") == "all(none(nuts) | dairy)"
  expect settled(each("no nuts or dairy", "free from: nuts; dairy")) == "none(nuts | dairy)"
  expect settled("no dairy except: butter, no nuts") == "none(dairy) except(all(butter | no nuts))"
  expect settled("no dairy except butter but no nuts") == "none(dairy) except(butter but no nuts)"
  expect settled("no dairy except butter{each(",", ";")} no nuts")
    == "all(none(dairy) except(butter) | none(nuts))"
  expect settled("any status except widowed, never married")
    == "all(any status except(widowed) | none(married))"
  expect settled("any status except: widowed, never married")
    == "any status except(all(widowed | never married))"
  expect settled(each("no nuts; except pork", "no nuts (anything but pork)"))
    == "none(nuts) except(pork)"
  expect readings("no nuts and anything but pork")[0] == "none(nuts | anything) except(pork)"
  expect settled("no nuts; anything but pork") == "all(none(nuts)) except(pork)"
  expect settled("juice (no pulp) in cartons") == "juice (no pulp) in cartons"
  expect settled("juice in cartons (no pulp)") == "juice in cartons details(none(pulp))"
  expect settled("tea, coffee, etc. without sugar")
    == "all(tea | coffee | etc. details(none(sugar)))"
  expect settled("(tea, coffee, etc.) without sugar")
    == "all(tea | coffee) details(none(sugar)) etc"
  expect settled("not red but blue") == "none(red but blue)"
  expect settled("blue, not red") == "all(blue | none(red))"
  expect settled("No 5, No Doubt") == "all(none(5) | none(Doubt))"
  expect settled(`No. 5, "No Doubt"`) == `all(No. 5 | "No Doubt")`
}

test "the limits that miss an exception, or end it too soon" {
  expect lists("all colours but red, blue or green")
    == (["all colours but red", "blue", "green"], [])
  expect lists("all colours except red, blue or green")
    == (["all colours"], ["red", "blue", "green"])
  expect settled("fruit *except* figs") == "fruit *except* figs"
  expect lists("everything except dairy, other than butter, and eggs")
    == (["everything", "eggs"], ["dairy", "butter"])
  expect lists("everything except: dairy, other than butter, and eggs")
    == (["everything"], ["dairy", "butter", "eggs"])
  expect lists("vegan or (anything but pork; beef)") == (["vegan", "anything", "beef"], ["pork"])
  expect lists("vegan or anything but: pork; beef") == (["vegan", "anything"], ["pork", "beef"])
  expect lists("anything but not pork") == ([], ["not pork"])
  expect lists("anything but no nuts") == ([], ["no nuts"])
  expect lists("fruit (except figs) (except dates)") == (["fruit (except figs)"], ["dates"])
  expect lists("burger (no onions) (no pickles)") == (["burger (no onions)"], ["pickles"])
  expect lists("tea (no milk) (or coffee)") == (["tea (no milk)", "coffee"], [])
  expect lists("fruit (except figs, dates)") == (["fruit"], ["figs", "dates"])
}

test "the limits that miss a negation, or end it too soon" {
  whole = each(
    "pizza with neither ham nor olives",
    "nuts，no dairy",
    "nuts، no dairy",
    "juice (no pulp)!",
    "-no nuts",
    "– no nuts",
    "'95 Camry\nno pets\n6' bed",
  )
  expect lists(whole) == ([whole], [])
  expect lists("Extra cheese. No onions.") == (["Extra cheese. No onions"], [])
  expect lists("Extra cheese; no onions") == (["Extra cheese"], ["onions"])
  expect lists("'95 Camry\nno pets\n6 ft bed") == (["'95 Camry", "6 ft bed"], ["pets"])
  expect lists("no nuts; nor dairy") == (["nor dairy"], ["nuts"])
  expect lists("no meat, except fish, or dairy") == (["dairy"], ["meat"])
  expect settled("neither meat except fish nor dairy") == "none(meat) except(fish nor dairy)"
  expect lists("no meat (except fish) or dairy") == ([], ["meat", "dairy"])
  expect lists("no meat except fish but not tuna") == ([], ["meat"])
  expect lists("no meat except fish; no tuna") == ([], ["meat", "tuna"])
  expect lists("free from: dairy except butter; no nuts") == ([], ["dairy", "no nuts"])
}

test "the limit of a line with just a bullet" {
  expect lists("fruit except\n- \n- figs") == (["fruit except", "figs"], [])
  expect lists("no nuts,\n- \n- dairy") == (["dairy"], ["nuts"])
  expect lists("fruit except:\n- \n- figs") == (["fruit"], ["figs"])
}

test "the limits that rule out the wrong thing" {
  expect lists("€10 excl. VAT, €12 incl. VAT") == (["€10"], ["VAT", "€12 incl. VAT"])
  expect lists("€10 (excl. VAT), €12 (incl. VAT)") == (["€10", "€12 (incl. VAT)"], ["VAT"])
  expect lists("nothing except water") == (["nothing"], ["water"])
  expect lists("Sugar: without\nMilk: yes") == (["Sugar:"], ["Milk: yes"])
}

test "the limits of grouping" {
  expect settled("Focus, Golf, or similar and insurance")
    == "one(Focus | all(Golf | insurance)) etc"
  expect settled("pens, paper, and so on or cash") == "all(pens | one(paper | cash)) etc"
  expect settled("(Focus, Golf, or similar) and insurance")
    == "all(one(Focus | Golf) etc | insurance)"
  expect settled("fruit （figs, dates）") == "all(fruit （figs | dates）)"
  expect settled("- New\n- York", Vocabulary.english(["New York"])) == "all(New | York)"
}

test "the limits of shared words" {
  expect settled("pre- or middle-aged") == "one(predle-aged | middle-aged)"
  expect settled("3-year- and 4-year-olds") == "all(3-year-year-olds | 4-year-olds)"
  expect settled("English- and non-English-speaking")
    == "all(English-English-speaking | non-English-speaking)"
  expect settled("one- or one-and-a-half-hour") == "one(one-and-a-half-hour | one-and-a-half-hour)"
  expect settled("A+, A-, B-, O-positive") == "all(A+ | A-positive | B-positive | O-positive)"

  (words, prefixes) = (prose_lists.english_words, prose_lists.english_prefixes)
  expect settled("in- or out-of-state", Vocabulary.new(words, [], prefixes))
    == "one(in-of-state | out-of-state)"
  expect settled("in- or out-of-state", Vocabulary.new(words, ["out-of"], prefixes))
    == "one(in-state | out-of-state)"
}

test "the limits of quotation marks" {
  whole = each(
    "'95 Camry, '98 Civic, 'Best Offer'",
    `"'80s Hits, Vol. 2"`,
    "“The 12-inch Singles, Vol. 1”",
  )
  expect settled(whole) == whole
  expect settled("'80s Hits, Vol. 2'") == "all('80s Hits | Vol. 2')"
  expect settled("1.'Salt, Pepper'") == "all(1.'Salt | Pepper')"
  expect settled("“The 12” Singles, Vol. 1”") == "all(“The 12” Singles | Vol. 1”)"
  expect settled(`"Yesterday," Abbey Road, and "Help!"`) == `all("Yesterday," Abbey Road | "Help!")`
  expect settled(`"Yesterday", Abbey Road, and "Help!"`)
    == `all("Yesterday" | Abbey Road | "Help!")`
}

const french_words: List<JoiningWord> = [
  JoiningWord { text: "et", role: :joins(:all_of) },
  JoiningWord { text: "ou", role: :joins(:one_of) },
  JoiningWord { text: "soit", role: :opens(:one_of) },
  JoiningWord { text: "sauf", role: :excepts },
  JoiningWord { text: "etc", role: :trails_off(none) },
]

test "a table for another language" {
  french = Vocabulary.new(french_words, names: ["Trinité et Tobago"])
  expect settled("soit Cuba ou Trinité et Tobago, etc., sauf les îles", french)
    == "one(Cuba | Trinité et Tobago) except(les îles) etc"
}

test "a table negates only if it has the words" {
  expect settled("café sans lait ni sucre", Vocabulary.new(french_words))
    == "café sans lait ni sucre"

  french = Vocabulary.new(
    french_words + [
      JoiningWord { text: "pas de", role: :negates },
      JoiningWord { text: "sans", role: :negates_after_item },
      JoiningWord { text: "ni", role: :joins_negated },
    ]
  )
  expect settled("café sans lait ni sucre", french) == "café details(none(lait | sucre))"
  expect settled("thé, pas de lait ni sucre", french) == "all(thé | none(lait | sucre))"
}

test "the rules for lines go by the table's words" {
  french = Vocabulary.new(
    french_words + [
      JoiningWord { text: "sans", role: :negates_after_item },
      JoiningWord { text: "ni", role: :joins_negated },
    ],
    names: ["Trinité et Tobago"],
  )
  expect settled("fruits sauf\n- figues\n- dattes", french) == "fruits except(all(figues | dattes))"
  expect settled("café sans lait\nni sucre", french) == "café details(none(lait | sucre))"
  expect settled("- thé, ou\n- café", french) == "one(thé | café)"
}

test "a set phrase among the names stays whole" {
  expect settled("1, 2 or 3 or more", Vocabulary.english(["or more"])) == "one(1 | 2 | 3 or more)"
}
