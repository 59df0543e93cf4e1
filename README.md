# prose_lists

Splits a list that's written as a phrase, such as a form answer or a catalog field, into items in nested all-of and one-of groups.

| Phrase | Reading |
|-|-|
| `red, black and white` | `all(red \| black \| white)` |
| `pre- and post-sale` | `all(pre-sale \| post-sale)` |
| `Paris, France; or Rome, Italy` | `one(all(Paris \| France) \| all(Rome \| Italy))` |
| `tea and either milk or lemon` | `all(tea \| one(milk \| lemon))` |
| `$1,000 or "War and Peace"` | `one($1,000 \| "War and Peace")` |
| `fruit (figs, dates, etc.)` | `fruit details(all(figs \| dates) etc)` |
| `weekdays, except holidays, or Sundays` | `one(weekdays except(holidays) \| Sundays)` |
| `soup and bread or salad` | Two rivals: `one(all(soup \| bread) \| salad)` and `all(soup \| one(bread \| salad))` |

## Using it
Add this folder to your project with `stet add DIR text/prose_lists`.

```stet
import text/prose_lists { Vocabulary }

fn main() {
  vocabulary = Vocabulary.english(names: ["Research and Development"])
  phrase = "Research and Development, or pre- and post-sale"

  match prose_lists.parse(phrase, vocabulary, limit: 4) {
    :settled(list) => {
      Console.print("{list}")  // one(Research and Development | all(pre-sale | post-sale))
      for item in list.items() { Console.print("{item.text} at byte {item.span.start}") }
    }
    :ambiguous(rivals) => for reading in rivals.readings { Console.print("could be {reading}") }
  }
}
```

demo/main.stet walks the whole tree. Build it with `stet build demo/main.stet -o tmp/demo`, and try `tmp/demo "S, M or L (except petite)"`.

`parse` returns `:ambiguous` when "and" and "or" are mixed and nothing settles their grouping. The usual reading comes first, and `has_more` says whether the limit left any out. It fails if a bracket or a quotation is never closed, or if the list nests more than 100 deep.

A reading is a `Node`:

| Field | What it holds |
|-|-|
| `content` | `:item(item)` or `:group(group)`. A blank phrase is a group with no members. |
| `details` | A list in brackets after this node. |
| `exceptions` | What's left out of this node. |
| `trails_off` | The span of the "etc." that ends this list, if there is one. |

A `Group` has a `kind` (`:all_of` or `:one_of`) and `members`. "And/or" counts as one-of. With only punctuation to go by, the kind is all-of and `is_stated` is false. An `Item` has its `text`, its `span` in bytes, and the span of any words that it `shared` through a hyphen. `items()` lists a node's items without their grouping, details or exceptions.

For other joining words, make your own table, or add to `english_words`:

```stet
french = Vocabulary.new([
  JoiningWord { text: "et", role: :joins(:all_of) },
  JoiningWord { text: "ou", role: :joins(:one_of) },
  JoiningWord { text: "soit", role: :opens(:one_of) },
  JoiningWord { text: "sauf", role: :excepts },
  JoiningWord { text: "etc", role: :trails_off(none) },
], names: ["Trinité et Tobago"])
```

Joining words and names match in any case. List a set phrase such as "or more" among the names to keep it whole. `Vocabulary.new` also takes `prefixes`, such as `english_prefixes`, which find the ending in `pre- and postwar`. NOTES.md has the finer rules.

## What's proved, and what's tested
These are proved:
- An ambiguous result has at least one reading, and no more than your limit. If it says that there are more, it has exactly your limit, and otherwise it has at least two.
- Every known name, quoted passage and comma between digits that was found is marked as protected, and the step that recognizes commas, semicolons and joining words takes nothing protected for one. Finding them is only tested, and so is the way that brackets, hyphens and the later steps leave them whole.

Everything else is only tested:
- The groupings of up to seven items joined by "and" and "or" are compared with a plain model.
- Generated phrases check that no item is lost, split or made up, that rivals differ and only in their grouping, that no grouping crosses a semicolon, and that what follows "except" is left out.
- test/large.stet parses phrases of a megabyte or so, each in under a second. Every rival costs one more pass and one more tree.

Indexes and sums that aren't proved are checked at run time.
