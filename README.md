# prose_lists

Splits a list that's written as a phrase, such as a form answer or a catalog field, into items in nested all-of and one-of groups.

| Phrase | Reading |
|-|-|
| `red, black and white` | `all(red \| black \| white)` |
| `pre- and post-sale` | `all(pre-sale \| post-sale)` |
| `Paris, France; or Rome, Italy` | `one(all(Paris \| France) \| all(Rome \| Italy))` |
| `tea and either milk or lemon` | `all(tea \| one(milk \| lemon))` |
| `$1,000 or "War and Peace"` | `one($1,000 \| "War and Peace")` |
| `fruit (figs, dates, etc.)` | `fruit details(all(figs \| dates) etc)` |
| `weekdays, except holidays, or Sundays` | `one(weekdays except(holidays) \| Sundays)` |
| `soup and bread or salad` | Two rivals: `one(all(soup \| bread) \| salad)` and `all(soup \| one(bread \| salad))` |

## Using it
Add this folder to your project with `stet add DIR text/prose_lists`.

```stet
import text/prose_lists { Vocabulary }

fn main() {
  vocabulary = Vocabulary.english(names: ["Research and Development"])
  phrase = "Research and Development, or pre- and post-sale"

  match prose_lists.parse(phrase, vocabulary, limit: 4) {
    :settled(list) => {
      Console.print("{list}")  // one(Research and Development | all(pre-sale | post-sale))
      for item in list.items() { Console.print("{item.text} at byte {item.span.start}") }
    }
    :ambiguous(rivals) => for reading in rivals.readings { Console.print("could be {reading}") }
  }
}
```

demo/main.stet walks the whole tree. Build it with `stet build demo/main.stet -o tmp/demo`, and try `tmp/demo "S, M or L (except petite)"`.

`parse` returns `:ambiguous` when "and" and "or" are mixed and nothing settles their grouping. The usual reading comes first, and `has_more` says whether the limit left any out. It fails if a bracket or a quotation is never closed, or if the list nests more than 100 deep. It also fails, with `too_much_shared`, if the endings and beginnings that a reading's items borrow through hyphens would add up to more than 100 times the phrase's bytes.

A reading is a `Node`:

| Field | What it holds |
|-|-|
| `content` | `:item(item)` or `:group(group)`. A blank phrase is a group with no members. |
| `details` | A list in brackets after this node. |
| `exceptions` | What's left out of this node. |
| `trails_off` | The span of the "etc." that ends this list, if there is one. |

A `Group` has a `kind` (`:all_of` or `:one_of`) and `members`. "And/or" counts as one-of. With only punctuation to go by, the kind is all-of and `is_stated` is false. An `Item` has its `text`, its `span` in bytes, and the span of any words that it `shared` through a hyphen. `items()` lists a node's items without their grouping, details or exceptions.

For other joining words, make your own table, or add to `english_words`:

```stet
french = Vocabulary.new([
  JoiningWord { text: "et", role: :joins(:all_of) },
  JoiningWord { text: "ou", role: :joins(:one_of) },
  JoiningWord { text: "soit", role: :opens(:one_of) },
  JoiningWord { text: "sauf", role: :excepts },
  JoiningWord { text: "etc", role: :trails_off(none) },
], names: ["Trinité et Tobago"])
```

Joining words and names match in any case. List a set phrase such as "or more" among the names to keep it whole. `Vocabulary.new` also takes `prefixes`, such as `english_prefixes`, which find the ending in `pre- and postwar`. NOTES.md has the finer rules.

## What's proved, and what's tested
The numbers are those of the rules in NOTES.md.

These are proved, for every phrase that `parse` accepts:

| Rule | What's proved | Where the proof stops |
|-|-|-|
| 1 | Wherever the words of a name that you gave appear, one item's span holds them all, in every reading. | Which spellings count as the same word is only tested. |
| 1 | The same goes for every quoted passage that's found. | Finding passages is only tested, and so is that a hanging hyphen borrows no part of a name or a passage. |
| 2 | Every comma between two of the digits 0 to 9 is inside an item, in every reading. | Finding the digits of other scripts is only tested. |
| 4 | An ambiguous result has at least one reading, and no more than your limit. If it says that there are more, it has exactly your limit, and otherwise it has at least two. | |
| 4 | The parser goes through the choices that it meets in order, and returns a reading for each combination. A result is settled, or says that there are no more, only when they have run out. | That those choices give every grouping, and none twice, is only tested. |
| 5 | The step that arranges items into groups neither loses one nor repeats one. | It's only tested that every word reaches that step once, and that an item's text is what its spans point to. |
| 6 | An exception ends before its clause does only at another exception, at a comma and conjunction after one that commas set off, or at an item that has its own. | Finding each "except" is only tested. So is that an exception doesn't end inside a pair, and that its items stay out of `items()`. |

No proof says that a phrase is accepted, or that it's divided where it should be. Those are tested, along with all of rule 3:
- **Rules 1 and 2.** Passages in every style of mark, names made of joining words and punctuation, and numbers in several scripts are each put in 20 surroundings. Passages are also put inside each other and side by side, and given words that end in apostrophes.
- **Rule 3.** Up to seven clauses with `;`, `; and` and `; or` are compared with a model. Generated clauses, with exceptions and stray words, have to be read just as they are alone.
- **Rule 4.** A model makes every tree and keeps those that the rules allow. It's compared with every list of up to six items with commas and conjunctions, of up to five with "either" and "both" as well, and with generated ones of up to nine. A list in brackets has to be read just as it is alone. An "or similar" before a comma or at the end has to group a list as one more item would. Only examples would show a missing rival with other endings, or with hanging hyphens.
- **Rule 5.** Generated phrases check that no item is lost or made up, and that rivals differ only in their grouping.
- **Rule 6.** A model says which items are included, for every phrase of up to six items with nine kinds of link and exception between them, and for generated ones of up to 13. Every word for "except" is tried with punctuation around it, and items that a pair or a hyphen ties have to be included or left out together.
- **Size.** test/large.stet parses phrases of a megabyte or two, and prints their times, which are about a second at most. Every rival costs one more pass and one more tree.

Indexes and sums that aren't proved are checked at run time.
