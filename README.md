# prose_lists

People often write a list as an ordinary phrase, such as "tea or coffee, no sugar" on a form or "pre- and post-sale" in a catalog. This Stet package splits such a phrase into its items. It tells you how they're grouped, which of them are ruled out, and where each one was written. If the phrase can be grouped in several ways, it gives you those rival readings.

It goes by punctuation and a table of joining words, and has no dictionary. So it can get a phrase wrong without warning, and can even include something that the writer forbade. Read the [limits](#limits) before you rely on it for allergies or the like.

## Trying it
Run the demo in this folder, and give it a phrase:

```sh
stet run demo/main.stet -- "tea or coffee, no sugar"
```

It prints an outline, with each item's place in the phrase in bytes:

```text
tea or coffee, no sugar
  all of:
    one of:
      tea  [0..3]
      coffee  [7..13]
    none of:
      sugar  [18..23]
```

## Using it in a program
In your own project, run `stet add DIR text/prose_lists`, where DIR is this folder. Then put this in src/main.stet, and run it with `stet run src/main.stet`.

```stet
import text/prose_lists { Vocabulary }

fn main() {
  // A known name is never split, even if it has a joining word in it.
  vocabulary = Vocabulary.english(names: ["Research and Development"])
  phrase = "Research and Development, or pre- and post-sale"

  // The limit is the most rival readings to return.
  match prose_lists.parse(phrase, vocabulary, limit: 4) {
    :settled(list) => {
      Console.print("{list}")
      for item in list.items() { Console.print("{item.text} at byte {item.span.start}") }
    }
    :ambiguous(rivals) => for reading in rivals.readings { Console.print("could be {reading}") }
  }
}
```

It prints this:

```text
one(Research and Development | all(pre-sale | post-sale))
Research and Development at byte 0
pre-sale at byte 29
post-sale at byte 38
```

`parse` returns `:settled` when the phrase has one reading. It returns `:ambiguous` when "and" and "or" are mixed and nothing settles their grouping, or when a negation could end in several places. The usual reading comes first, with the longest reach for each negation, and `has_more` says whether the limit left any out.

It fails if a bracket or a quotation is never closed, or if the list nests more than 100 deep. It also fails, with `too_much_shared`, if the endings and beginnings that a reading's items borrow through hyphens would add up to more than 100 times the phrase's bytes.

## How readings are written
A reading prints in a short notation, which the rest of this page uses too.

| Notation | What it means |
|-|-|
| `all(a \| b)` | The list asks for both a and b. |
| `one(a \| b)` | It offers a choice of a or b. |
| `none(a \| b)` | It rules out both. This is a *negation*. |
| `a except(b)` | It leaves b out of a. This is an *exception*. |
| `a details(b)` | b says more about a, as a list in brackets or a "without" does. |
| `a etc` | The list trails off with "etc." or the like. |

Here are some phrases and their readings. In a phrase, `\n` stands for a line break.

| Phrase | Reading |
|-|-|
| `red, black and white` | `all(red \| black \| white)` |
| `pre- and post-sale` | `all(pre-sale \| post-sale)` |
| `Paris, France; or Rome, Italy` | `one(all(Paris \| France) \| all(Rome \| Italy))` |
| `tea and either milk or lemon` | `all(tea \| one(milk \| lemon))` |
| `$1,000 or "War and Peace"` | `one($1,000 \| "War and Peace")` |
| `fruit (figs, dates, etc.)` | `fruit details(all(figs \| dates) etc)` |
| `weekdays, except holidays, or Sundays` | `one(weekdays except(holidays) \| Sundays)` |
| `fruit except: figs; dates` | `fruit except(all(figs \| dates))` |
| `tea or, failing that, coffee` | `one(tea \| failing that, coffee)` |
| `vegetarian, no nuts or dairy` | `all(vegetarian \| none(nuts \| dairy))` |
| `burger without onions; fries` | `all(burger details(none(onions)) \| fries)` |
| `no pets except guide dogs, no smoking` | `all(none(pets) except(guide dogs) \| none(smoking))` |
| `no nuts, anything but pork` | `all(none(nuts)) except(pork)` |
| `- vegetarian\n- no nuts` | `all(vegetarian \| none(nuts))` |
| `anything except\nnuts\ndairy` | `anything except(all(nuts \| dairy))` |
| `no nuts,\ndairy,\nor eggs` | `none(nuts \| dairy \| eggs)` |
| `- a passport, or\n- a licence` | `one(a passport \| a licence)` |
| `free from: dairy except butter; eggs` | `none(dairy except(butter) \| eggs)` |
| `no onions, extra cheese` | Two rivals: `none(onions \| extra cheese)` and `all(none(onions) \| extra cheese)` |
| `soup and bread or salad` | Two rivals: `one(all(soup \| bread) \| salad)` and `all(soup \| one(bread \| salad))` |

A semicolon divides more strongly than a comma. A line break, which is a line feed, a carriage return or both, divides as a semicolon does. It doesn't in a known name or a quoted passage, or where it leaves an exception or a negation unfinished, as it does after a comma or a colon, or beside a conjunction. A conjunction that ends a line joins the next, unless it's in capitals. Blank lines, indentation and a full stop that ends a line are dropped. So is a bullet, which is a `-`, `*` or `•` that begins a line and has a space or a tab after it. NOTES.md has the finer rules.

## What a reading holds
A reading is a `Node`. Two of its methods are enough for many programs:

- `items()` lists the items that a node includes, without their grouping, details or exceptions, or any that are negated.
- `ruled_out()` lists every item in a none-of group or an exception, with their details, at any depth and in written order.

An exception to something negated, like the butter of `no dairy except butter`, is in neither list. For the grouping, walk these fields, as demo/main.stet does:

| Field | What it holds |
|-|-|
| `content` | `:item(item)`, `:group(group)` or `:none_of(members)`, whose members are all items. A blank phrase is a group with no members. |
| `details` | A list in brackets after this node, or what it's "without". |
| `exceptions` | What's left out of this node. |
| `trails_off` | The span of the "etc." that ends this list, if there is one. |

A `Group` has a `kind` (`:all_of` or `:one_of`) and `members`. "And/or" counts as one-of. With only punctuation to go by, the kind is all-of and `is_stated` is false. Such a group can have a none-of group as its only member, to hold an exception that isn't to the negation, like the pork of `no nuts, anything but pork`.

An `Item` has its `text`, its `span`, and the span of any words that it `shared` through a hyphen. Spans count the bytes of the phrase as you passed it.

## Other joining words
For another language, make your own table:

```stet
french = Vocabulary.new([
  JoiningWord { text: "et", role: :joins(:all_of) },
  JoiningWord { text: "ou", role: :joins(:one_of) },
  JoiningWord { text: "soit", role: :opens(:one_of) },
  JoiningWord { text: "sauf", role: :excepts },
  JoiningWord { text: "etc", role: :trails_off(none) },
], names: ["Trinité et Tobago"])
```

That table negates nothing. These roles add negations, so that with "sans" as `:negates_after_item` and "ni" as `:joins_negated`, `café sans lait ni sucre` is `café details(none(lait | sucre))`.

| Role | English words | What they do |
|-|-|-|
| `:negates` | no, not, never, neither | Negate at the start of an item. |
| `:negates_after_item` | without, with no, but no, but never, free from | Do that too, and also negate after an item's words. |
| `:joins_negated` | nor | Joins items within a negation. |
| `:set_phrase` | no more than, no less than, no later than, no preference, not only, not sure, not applicable, with or without | Stay whole, as text. |

Joining words and names match in any case. List a set phrase such as "or more" among the names to keep it whole. `Vocabulary.new` also takes `prefixes`, which find the ending in `pre- and postwar`. To add words to the English table, start from `english_words` and `english_prefixes`, and see the last limit under [Shared words](#shared-words).

## Limits
Each phrase below is read in a way that its writer may not have meant. Unless its row mentions rivals, the answer is settled, so nothing warns you.

An exception is safest after "except:" or inside "(except ...)", where it runs to the end of the phrase or the closing bracket. A negation is safest in brackets or a clause of its own, with "or" between its items.

### What was forbidden is offered
These do the most harm, since something that the writer forbade is included, or is missing from `ruled_out()`.

In these, **an exception is missed, or ends too soon.**

| Limit | Phrase | What goes wrong | Write instead |
|-|-|-|-|
| "But" alone isn't a word for "except". | `all colours but red, blue or green` | Nothing is ruled out, and blue and green are offered. | `all colours except red, blue or green` |
| "Except" has to stand apart, and its brackets have to end their item. | `juice (except apple) in cartons` | It's all one item, with no exception. So is `fruit *except* figs`. | `juice in cartons (except apple)` |
| An exception with no colon or brackets of its own ends at a semicolon. | `cities except Paris; Rome` | Rome is included. So it is if words come before a colon that doesn't end its line, as in "except these: Paris". | `cities except: Paris; Rome` |
| The same word for "except" twice resumes the list. | `everything except nuts, dairy except butter` | Dairy is included. | `everything except: nuts, dairy except butter` |
| Commas around an inner exception end the outer one too. | `everything except dairy, other than butter, and eggs` | Eggs are included. | `everything except: dairy, other than butter, and eggs` |
| After a conjunction, "anything but" doesn't run to its closing bracket. | `vegan or (anything but pork; beef)` | Beef is included. | `vegan or anything but: pork; beef` |
| "Anything but" takes the "but" of "but not" and "but no". | `anything but not pork` | What's ruled out is "not pork". Likewise, `anything but no nuts` rules out "no nuts". | `anything but pork` |
| Only an item's last brackets count. | `fruit (except figs) (except dates)` | Figs aren't ruled out. Nor are the onions of `burger (no onions) (no pickles)`, or the milk of `tea (no milk) (or coffee)`. | `fruit (except figs, dates)` |

In these, **a negation is missed, or ends too soon.**

| Limit | Phrase | What goes wrong | Write instead |
|-|-|-|-|
| "No" only negates at the start of an item. | `burger no onions` | It's one item, and nothing is ruled out. So are `allergies: no nuts` and `pizza with neither ham nor olives`. | `burger, no onions` or `burger (no onions)` |
| A full stop within a line divides nothing, and nor does a full-width or Arabic comma. | `Extra cheese. No onions.` | It's one item, and nothing is ruled out. So is `nuts，no dairy`. | `Extra cheese; no onions` |
| A negation's brackets have to end their item. | `juice (no pulp) in cartons` | It's all one item, and nothing is ruled out. So is `juice (no pulp)!`. | `juice in cartons (no pulp)` |
| A negation with no colon ends at a semicolon. | `no nuts; dairy` | Dairy is included. So is an item "nor dairy" in `no nuts; nor dairy`. | `no nuts or dairy` or `free from: nuts; dairy` |
| It also ends at an exception. | `no meat, except fish, or dairy` | Dairy is included. In `neither meat except fish nor dairy`, it's excepted with the fish. | `no meat (except fish) or dairy` |
| A negating word is text in a none-of group, and in an exception that it doesn't end. | `no dairy except: butter, no nuts` | Nuts aren't ruled out, since "no nuts" is part of the exception. Nor are they in `no dairy except butter but no nuts`. In `free from: dairy except butter; no nuts`, what's ruled out is "no nuts". | `no dairy except butter, no nuts` |
| An exception after a negation is an exception to it, unless it has "anything but" or the like right after a comma or a semicolon. | `no nuts; except pork` | Pork is in neither list. So it is in `no nuts (anything but pork)`, and in the first rival of `no nuts and anything but pork`. | `no nuts; anything but pork` |
| An exception to that exception comes back beside it. | `no meat except fish but not tuna` | Tuna is in neither list, so it looks allowed. | `no meat except fish; no tuna` |

In these, **the way that the lines are written hides an exception or a negation, or cuts it short.**

| Limit | Phrase | What goes wrong | Write instead |
|-|-|-|-|
| Numbering stays in its item's text, as does any mark that isn't a bullet. | `1. apples\n2. no pears` | The items are "1. apples" and "2. no pears", so nothing is ruled out. Nor is it in `-no nuts` or `– no nuts`. | `- apples\n- no pears` |
| "No" alone on a line is an item. | `no\nnuts` | Nuts are included. | `no:\nnuts` |
| A line break ends an exception or a negation wherever a semicolon would, unless it's after the word itself, a comma or a colon, or beside a conjunction or a "nor". | `fruit except these\nfigs` | Figs are included. So they are in `fruit except -\nfigs` and `no nuts\ndates\nor figs`. | `fruit except:\nfigs` |
| A line with just a bullet ends one that would otherwise go on. | `fruit except\n- \n- figs` | Figs are included. So is the dairy of `no nuts,\n- \n- dairy`. | `fruit except:\n- \n- figs` |
| An exception goes on after a comma or before a conjunction, even in a "free from:" list. | `free from:\n- dairy except butter,\n- eggs` | Eggs are excepted with the butter, so they're in neither list. | `free from:\n- dairy except butter\n- eggs` |
| In an exception or a negation, an `OR` that ends a line joins the next if it can. | `no WA, OR\nCA` | Oregon is lost, and CA is ruled out. | `no WA and OR\nCA` |
| Two apostrophes can be taken for a quotation across lines. | `'95 Camry\nno pets\n6' bed` | It's all one item, and pets aren't ruled out. | `'95 Camry\nno pets\n6 ft bed` |
| Where joining words run together, a line break can change which of them is an item. | `either no a, and\nOR or, say, anything but b` | An item "either no a" is included, though on one line a is ruled out. | `no a\nanything but b` |

### The wrong thing is ruled out
| Limit | Phrase | What goes wrong | Write instead |
|-|-|-|-|
| An exception runs on past commas. | `€10 excl. VAT, €12 incl. VAT` | The second price is ruled out. | `€10 (excl. VAT), €12 (incl. VAT)` |
| One with a colon never ends early. | `fruit except: figs; greens` | Greens are left out. | `fruit (except figs); greens` |
| Two different words for "except" don't resume the list. | `fruit except figs, greens other than kale` | Greens are left out. | `fruit except figs; greens other than kale` |
| An exception to an exception is left out too. | `everything except: dairy other than butter` | Butter is left out. | `butter; everything except: dairy` |
| "Nothing" and "none" are ordinary items. | `nothing except water` | Water is ruled out, and "nothing" is included. | `only water` |
| A negation doesn't end at an "or". | `coffee without sugar or tea` | Tea is ruled out. | `coffee (without sugar) or tea` |
| A comma or an "and" may end a negation or not. | `no onions, extra cheese` | There are rivals, and the first rules out the cheese. | `no onions; extra cheese` |
| A negation after a comma or an "and" ends an exception. | `any status except widowed, never married` | "Married" is ruled out, and "never married" isn't. | `any status except: widowed, never married` |
| "Without" belongs to just the words before it. | `tea, coffee, etc. without sugar` | It's a detail of an item "etc.". | `(tea, coffee, etc.) without sugar` |
| "But" alone ends nothing. | `not red but blue` | "Red but blue" is ruled out. | `blue, not red` |
| Only the listed set phrases are text. | `No 5, No Doubt` | Both are negations. | `No. 5, "No Doubt"`, or a known name |
| An "except" or a "without" that ends its line takes every later line. | `- burger without\n  onions\n- fries` | Fries are ruled out. So is the second line of `Sugar: without\nMilk: yes`. | `- burger without onions\n- fries` |
| So does any exception or negation that can reach a colon at the end of a line. | `no onions, toppings:\nham` | Ham is ruled out, and so is an item "toppings:". | `no onions\ntoppings:\nham` |
| A conjunction that's alone under a word such as "without" is an item. | `milk or without\nor\nsugar` | "Or" and sugar are ruled out. | `milk or without\nor sugar` |

### Lines
| Limit | Phrase | What goes wrong | Write instead |
|-|-|-|-|
| An item can't go on to a second line. | `dark\nblue` | It's two items. | `dark blue` |
| A conjunction in capitals that ends a line is text, unless that line has an exception or a negation. | `tea OR\ncoffee` | It's all-of, with the item "tea OR". One that's alone on its line is always an item. | `tea or\ncoffee` |
| A conjunction at a break joins whole lines, unless an exception or a negation goes on there. | `red, green or\nblue` | It's a choice of red and green, or else blue. Nor does a pair or a hanging hyphen reach across. | `red, green or blue` |
| A known name matches across lines. | `New\nYork`, with that name | It's one item, though with bullets it's two. | `New;\nYork` |

### Conjunctions, asides and brackets
An aside is a remark between two commas after a conjunction, as in `tea or, failing that, coffee`.

| Limit | Phrase | What goes wrong | Write instead |
|-|-|-|-|
| `OR` after a comma is a conjunction if it can be. | `WA, OR etc.` | Oregon is lost, as it is before "except" or brackets. | `WA, OR, etc.` or `WA, "OR" etc.` |
| What could be an aside is one. | `Portland or, Seattle wa, Boise id` | It's a choice of two. | `Portland OR, Seattle WA, Boise ID` |
| No aside holds a joining word, or follows a conjunction that's in capitals or comes after a comma or a semicolon. | `tea or, if hot and fresh, coffee` | It's all-of, with the item "tea or". | `tea or (if hot and fresh) coffee` |
| After ", or similar", an "and" takes just the last option. | `Focus, Golf, or similar and insurance` | Only the Golf comes with insurance. Likewise, `pens, paper, and so on or cash` offers cash in place of just the paper. | `(Focus, Golf, or similar) and insurance` |
| Full-width brackets hold nothing together. | `fruit （figs, dates）` | It's split at the comma. | `fruit (figs, dates)` |

### Shared words
`Item.shared` shows that an item's text was restored.

| Limit | Phrase | What goes wrong | Write instead |
|-|-|-|-|
| Some endings are restored wrongly. | `mid- and premium-priced` | It gives "midmium-priced". Likewise, `mid- and end-of-year` gives "mid-of-year", and `pre- or middle-aged` gives "predle-aged". | `mid-priced and premium-priced` |
| An ending begins at the full item's first hyphen. | `3-year- and 4-year-olds` | It gives "3-year-year-olds". `English- and non-English-speaking` and `one- or one-and-a-half-hour` go wrong too. | `3-year-olds and 4-year-olds` |
| A hyphen that's part of a name looks like a hanging one. | `A-, non-binary` | It gives "A-binary". Likewise, `A+, A-, B-, O-positive` gives "A-positive" and "B-positive". | `A-; non-binary` |
| No ending is restored across an "except", or past an aside of several words. | `full- but not part-time` | It gives "full-". | `full-time but not part-time` |
| None is restored without a hyphen. | `red and white wine` | It gives "red". | `red wine and white wine` |
| Only `Vocabulary.english` knows compounds such as "out-of" and "twenty-five". | `in- or out-of-state`, with a table made from `english_words` | It gives "in-of-state". | The compound as a known name |

### Quotation marks and apostrophes
A known name is never split, whatever marks it has.

| Limit | Phrase | What goes wrong | Write instead |
|-|-|-|-|
| An apostrophe can look like a closing mark. | `'Singin' the Blues, Greatest Hits'` | The title is split. | `"Singin' the Blues, Greatest Hits"` |
| A closing mark can look like an apostrophe. | `'Friends' DVDs, kids' books` | It's all one item. So is `'Friends'\nkids' books`. | `"Friends" DVDs, kids' books` |
| A word that begins with an apostrophe can look like an opening mark. | `'til dawn, 'Emma'` | It's all one item, even across lines. So is `'95 Camry, '98 Civic, 'Best Offer'`. | `'til dawn, "Emma"`, or a known name |
| An apostrophe can pair with such a word, even if one of the two is in a known name. | `'Rock 'til Dawn', kids' books` | It's all one item. So is `'N Sync, kids' books`, with the name "'N Sync". | "'til" as a known name, or both of "'N Sync" and "kids'" |
| A single mark opens nothing before a decade, or right after a number's dot. | `'80s Hits, Vol. 2'` | The title is split. So is `1.'Salt, Pepper'`. | `"'80s Hits, Vol. 2"` |
| An inch mark can close a passage. | `“The 12” Singles, Vol. 1”` | The title is split. | `“The 12-inch Singles, Vol. 1”` |
| A comma inside a closing mark divides only before another quotation. | `"Yesterday," Abbey Road, and "Help!"` | The first two are one item. | `"Yesterday", Abbey Road, and "Help!"` |
| Only the marks in NOTES.md protect a passage. | `”a, b”` or `《a, b》` | The passage is split. Reversed marks, as in `»a, b«`, are refused as unclosed. | `“a, b”` |

## What's proved, and what's tested
A proved statement has been checked by the compiler for every input. A tested one has only been tried on examples and on generated phrases. `stet prove` checks the proofs, and `stet test --scripts` runs the tests. The numbers below are those of the rules in NOTES.md.

These are proved of the answer, for every phrase that `parse` accepts:

| Rule | What's proved | What's only tested |
|-|-|-|
| 1 | A name that you gave is never split: in every reading, one item's span holds all of it. | Finding where words begin and end, and which spellings count as the same. A name with a bullet between its words isn't found. |
| 1 | Nor is a quoted passage, once it has been found. | Finding passages, and that a hanging hyphen borrows no part of a name or a passage. |
| 2 | A comma between two of the digits 0 to 9 is inside an item, in every reading. | Finding the digits of other scripts. |
| 4 | An ambiguous result has no more readings than your limit. If it says that there are more, it has exactly your limit, and otherwise it has at least two. | |
| 4 | Each reading that the parser finds is returned, unless you're told that there are more. | That it finds every grouping, and none twice. So it isn't proved that a settled phrase has only one. |
| 7 | In every reading, the `shared` spans of all the items, even those in details and exceptions, add up to at most 100 times the phrase's bytes. | That an item's text borrows just its `shared` span. |

The other proofs each cover one step of the parser. What that step is given, and what's done with its answer, are only tested. **So it isn't proved that what you except or negate stays out of `items()`, or is in `ruled_out()`.**

| Rule | The step | What's proved of it | What's only tested |
|-|-|-|-|
| 5 | Grouping items | No item is lost or repeated. | That every word is in one item or is a joining word, and that an item's text is what its spans point to. |
| 6 | Ending an exception | One with a colon, or first in its brackets, takes the rest of its clause. Any other stops at the next exception, at a negation that ends it, or at its clause's end. It stops sooner only if commas set it off, or at an item that has its own exception with the same word, or where an earlier pass found that it ends. | Finding each "except", its colon and the negations that end it. That one with a colon, or first in its brackets, goes past semicolons, and that none ends inside a pair such as "both ... and". |
| 7 | Measuring what's shared | A reading is refused only if it's over the limit. | |
| 6 | Finding how far a negation can go | With a colon, it takes every later item that isn't in an exception, until a negation ends one. Without a colon, it stays in its clause and never enters an exception. | Finding each negating word, which items are in exceptions and which negations end them. That one with no colon goes far enough, and which item an exception stays with. |
| 4, 6 | Offering earlier ends as rivals | They come longest first, and only at a comma or an "and". Each is past the last "nor", and past the last "or" if the negation begins its item. | Finding each "nor", that no end is missed, and that none parts a pair or items that share words. |
| 9 | Marking lines | Only bullets are dropped, and a line break is marked only at a line feed or a carriage return. | That no bullet or line break is missed, and what happens to full stops and unfinished lines. |

No proof says that a phrase is accepted, or that it's divided where it should be. Nor does any cover rules 3 and 8, or what rule 6 says of negations that end exceptions, "anything but" and broken lines. The limits above are the cases that are known to go wrong. These are the tests:
- **Rules 1 and 2.** Passages in every style of mark, names made of joining words and punctuation, and numbers in several scripts are each put in 20 surroundings. Passages are also put inside each other and side by side, and given words that begin or end in apostrophes. Every list of up to three such titles and known names has to give just those items.
- **Rule 3.** Up to seven clauses with `;`, `; and` and `; or` are compared with a model. Generated clauses, with exceptions and stray words, have to be read just as they are alone.
- **Rule 4.** A model makes every tree and keeps those that the rules allow. It's compared with every list of up to six items with commas and conjunctions, of up to five with "either" and "both" as well, and with generated ones of up to nine. A list in brackets has to be read just as it is alone. An "or similar" before a comma or at the end has to group a list as one more item would. Only examples would show a missing rival with other endings. The model is also compared with every list of up to five items that share endings, beginnings or both, and of up to four with "either" and "both". An aside has to leave a list's groupings as they are.
- **Rule 5.** Generated phrases check that no item is lost or made up, and that rivals differ only in their grouping.
- **Rule 6, for exceptions.** A model says which items are included, for every phrase of up to six items with eleven kinds of link and exception between them, and for generated ones of up to 13. Every word for "except" is tried with punctuation around it, and items that a pair or a hyphen ties have to be included or left out together. Every pair of such words is tried too. Generated lists after "except:" and inside "(except ...)" have to be left out whole, and those with no exception of their own have to be grouped as they are alone.
- **Rule 7.** Generated phrases with many long endings and beginnings are tried on both sides of the limit.
- **Rule 6, for negations, and rule 8.** A model gives the rivals, in order, for every phrase of up to four items with seven kinds of link and four of negation, of up to five after "either", and for generated ones of up to seven. Generated phrases with pairs, brackets, hyphens and stray words check that no rival negates what the first includes, that no item is lost and that no rival comes twice. Those in which nothing negates have to be read as they are with a table that has no negating words. Nine negations are put among such phrases, and what they must reach is never included.
- **Rule 6, where a negation ends an exception.** That model also ends exceptions at negations. Eight negations are put after generated exceptions, with pairs, brackets and other exceptions in them. No reading may include the exception's items, and each has to rule out what the negation must reach.
- **Rule 6, for "anything but".** "Anything but" is put after generated phrases in seven surroundings, and other exceptions are put before negations. What they except has to be ruled out in every reading, and on no none-of group. Lists with five kinds of negation have to be read as they are with an ordinary item in its place.
- **Rule 9, and lines.** Every list of two or three out of 20 plain items is written with and without bullets, with mixed line breaks, and has to give just those items and their spans. Generated finished lines have to be read as they are with semicolons between them, and a conjunction the same on either side of a break. What an unfinished line rules out is never included, after any such line. A colon that ends a line has to act as one right after the word, and an `OR` with nothing to join as any other item.
- **Rule 6, for "free from:".** Every "free from:" list of up to three entries with eleven kinds of exception has to rule out just its own items, and what "anything but" adds.
- **Rule 6, for broken lines.** Generated phrases with exceptions, negations, pairs, asides and brackets are broken after commas and beside conjunctions. The first reading may include nothing that the whole line's rules out. These phrases have no joining words that run together.
- **Size.** test/large.stet parses phrases of up to three megabytes, and prints their times, which are about two seconds at most. Wrapped lines cost more in deep brackets, so 100,000 of them, 100 deep, take a few seconds. Phrases in which 12,500 items borrow from one long item have to be read or refused within a second. Every rival costs one more pass and one more tree, with its own copy of the shared text.

Indexes and sums that aren't proved are checked at run time.
