# Reviews

## 2027-01-09, at 77f8619
Readings are written as in README.md, with the English table and a limit of 4. `\n` is a line feed.

I tried about 500 phrases by hand, on lines, bullets, negations, exceptions, hyphens, quotes and names. 150,000 random phrases had no panic, lost item or repeated rival, and no rival ruled out what the first included. About 90,000 one-line phrases read as they did before lines were divided. 100,000 lists of lines read the same with bullets as without, unless a break stayed inside an item. Thousands of repeated or nested patterns, with up to 80,000 repeats, each took under 2.5 seconds.

### Bugs
All of these answers are settled, so nothing warns the caller.

**1. A list under "not:" or "except" is included if it begins with `OR` (Oregon).**

| Input | Right answer | What it gave |
|-|-|-|
| `not:\nOR\nWA`, with or without bullets | `none(OR \| WA)` | `all(not: \| OR \| WA)` |
| `any state except\nOR\nWA` | `any state except(all(OR \| WA))` | `all(any state except \| OR \| WA)` |

Both states are in `items()`, and `ruled_out()` is empty, against rules 6 and 8. NOTES.md says that a joining word with nothing to join is text, that a negation with a colon runs to the end, and that an "except" that ends its line counts as having one. `not: OR; WA`, `not:\nWA\nOR` and `any state except\nWA\nOR` all rule out both. `not:\nOR, WA` and `free from:\nOR\nWA` go wrong too.

**2. An `OR` that ends a line of an exception or a negation is lost, and can take the exception with it.**

| Input | Right answer | What it gave |
|-|-|-|
| `any state except OR\nCanada` | `all(any state except(OR) \| Canada)` | `one(any state except \| Canada)` |
| `not OR\nCanada` | `all(none(OR) \| Canada)` | `one(not \| Canada)` |
| `any state except WA and OR\nCanada` | `all(any state except(all(WA \| OR)) \| Canada)` | `any state except(one(WA and \| Canada))` |

The ticket groups lines as semicolons do, and each right answer is what a semicolon gives. These lines aren't unfinished, since `OR` comes right after "except", "not" or "and", where it has nothing to join. Oregon is in no item and isn't ruled out, against rule 5. The first two rule out nothing at all, and the third rules out Canada and an item "WA and". README.md's limit on `OR` covers only one after a comma.

**3. A conjunction that ends a line cancels a negation or an exception in brackets on that line.**

`burger (no onions) and\nfries` gave `all(burger (no onions) and | fries)`, and `fruit (except figs) or\nnuts` gave `all(fruit (except figs) or | nuts)`. Neither rules anything out. Onions and figs should be ruled out, as they are with a space for the break, since README.md says that a conjunction that ends a line is text "unless that line has an exception or a negation". This is the least of the three: a semicolon gives the same answer, so the owner may prefer to reword that limit.

### For the owner to decide
These follow README.md or NOTES.md, but could hurt a user. Each is settled, and the worst come first.

| Input | What happens |
|-|-|
| `free from:\n- nuts\n- dairy except butter\n- eggs` | Eggs are included, since an exception ends even a negation with a colon. README.md offers "free from:" as the safe way to write a list, and only NOTES.md has this rule. Under "anything except:", the eggs are ruled out. |
| `Anything except the following:\n- nuts\n- dairy`, or `anything except -\n- nuts\n- dairy` | Nuts and dairy are included. Only "the following:" or "-" is ruled out. |
| `no nuts,\ndairy,\nor eggs`, or `anything except nuts,\ndairy,\neggs` | Dairy and eggs are included, though each comma shows that the list goes on. |
| `-no nuts\n-no dairy`, `– no nuts` or `1. no nuts` | Nothing is ruled out, since none of these is a bullet. |
| `Extra cheese. No onions.`, or `juice (no pulp)!` | It's one item, and nothing is ruled out. |
| `'95 Camry\nno pets\n6' bed` | The two marks are taken for a quotation, so the three lines are one item, and pets aren't ruled out. |
| `Sugar: without\nMilk: yes` | "Milk: yes" is ruled out, as every later line would be. This is NOTES.md's first open question. |
| `not:\nWA, OR\nCA` | Oregon is lost, though `not: WA, OR; CA` keeps it. |
| `tea\nor\ncoffee`, or `- tea, or\n- coffee` | It's all-of, with an item "or". This goes with NOTES.md's second open question. |
| `Sales\nSupport`, with the name "Sales Support" | It's one item, but two with bullets, against the ticket's first must-hold. NOTES.md puts rule 1 first. |
| `English- and non-English-speaking`, or `one- or one-and-a-half-hour` | The first item becomes "English-English-speaking" or "one-and-a-half-hour". |
