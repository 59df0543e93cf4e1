# Reviews

Some of what's below has been fixed since. Of the first review, that's all three bugs, and the rows on `free from:` with an exception, `except the following:`, lines that end in commas and `tea\nor\ncoffee`. Of the second, it's bugs 1 and 2, apart from `1.'Salt, Pepper'`.

## 2027-01-09, at 77f8619
Readings are written as in README.md, with the English table and a limit of 4. `\n` is a line feed.

I tried about 500 phrases by hand, on lines, bullets, negations, exceptions, hyphens, quotes and names. 150,000 random phrases had no panic, lost item or repeated rival, and no rival ruled out what the first included. About 90,000 one-line phrases read as they did before lines were divided. 100,000 lists of lines read the same with bullets as without, unless a break stayed inside an item. Thousands of repeated or nested patterns, with up to 80,000 repeats, each took under 2.5 seconds.

### Bugs
All of these answers are settled, so nothing warns the caller.

**1. A list under "not:" or "except" is included if it begins with `OR` (Oregon).**

| Input | Right answer | What it gave |
|-|-|-|
| `not:\nOR\nWA`, with or without bullets | `none(OR \| WA)` | `all(not: \| OR \| WA)` |
| `any state except\nOR\nWA` | `any state except(all(OR \| WA))` | `all(any state except \| OR \| WA)` |

Both states are in `items()`, and `ruled_out()` is empty, against rules 6 and 8. NOTES.md says that a joining word with nothing to join is text, that a negation with a colon runs to the end, and that an "except" that ends its line counts as having one. `not: OR; WA`, `not:\nWA\nOR` and `any state except\nWA\nOR` all rule out both. `not:\nOR, WA` and `free from:\nOR\nWA` go wrong too.

**2. An `OR` that ends a line of an exception or a negation is lost, and can take the exception with it.**

| Input | Right answer | What it gave |
|-|-|-|
| `any state except OR\nCanada` | `all(any state except(OR) \| Canada)` | `one(any state except \| Canada)` |
| `not OR\nCanada` | `all(none(OR) \| Canada)` | `one(not \| Canada)` |
| `any state except WA and OR\nCanada` | `all(any state except(all(WA \| OR)) \| Canada)` | `any state except(one(WA and \| Canada))` |

The ticket groups lines as semicolons do, and each right answer is what a semicolon gives. These lines aren't unfinished, since `OR` comes right after "except", "not" or "and", where it has nothing to join. Oregon is in no item and isn't ruled out, against rule 5. The first two rule out nothing at all, and the third rules out Canada and an item "WA and". README.md's limit on `OR` covers only one after a comma.

**3. A conjunction that ends a line cancels a negation or an exception in brackets on that line.**

`burger (no onions) and\nfries` gave `all(burger (no onions) and | fries)`, and `fruit (except figs) or\nnuts` gave `all(fruit (except figs) or | nuts)`. Neither rules anything out. Onions and figs should be ruled out, as they are with a space for the break, since README.md says that a conjunction that ends a line is text "unless that line has an exception or a negation". This is the least of the three: a semicolon gives the same answer, so the owner may prefer to reword that limit.

### For the owner to decide
These follow README.md or NOTES.md, but could hurt a user. Each is settled, and the worst come first.

| Input | What happens |
|-|-|
| `free from:\n- nuts\n- dairy except butter\n- eggs` | Eggs are included, since an exception ends even a negation with a colon. README.md offers "free from:" as the safe way to write a list, and only NOTES.md has this rule. Under "anything except:", the eggs are ruled out. |
| `Anything except the following:\n- nuts\n- dairy`, or `anything except -\n- nuts\n- dairy` | Nuts and dairy are included. Only "the following:" or "-" is ruled out. |
| `no nuts,\ndairy,\nor eggs`, or `anything except nuts,\ndairy,\neggs` | Dairy and eggs are included, though each comma shows that the list goes on. |
| `-no nuts\n-no dairy`, `– no nuts` or `1. no nuts` | Nothing is ruled out, since none of these is a bullet. |
| `Extra cheese. No onions.`, or `juice (no pulp)!` | It's one item, and nothing is ruled out. |
| `'95 Camry\nno pets\n6' bed` | The two marks are taken for a quotation, so the three lines are one item, and pets aren't ruled out. |
| `Sugar: without\nMilk: yes` | "Milk: yes" is ruled out, as every later line would be. This is NOTES.md's first open question. |
| `not:\nWA, OR\nCA` | Oregon is lost, though `not: WA, OR; CA` keeps it. |
| `tea\nor\ncoffee`, or `- tea, or\n- coffee` | It's all-of, with an item "or". This goes with NOTES.md's second open question. |
| `Sales\nSupport`, with the name "Sales Support" | It's one item, but two with bullets, against the ticket's first must-hold. NOTES.md puts rule 1 first. |
| `English- and non-English-speaking`, or `one- or one-and-a-half-hour` | The first item becomes "English-English-speaking" or "one-and-a-half-hour". |

## 2027-01-09, at 75eff0b
The code is the same as in the review above, so its bugs still stand. Readings are written in the same way.

I tried about 500 phrases by hand, mostly on one line: tables of my own, known names, marks inside quotations, Unicode, endings such as "or similar", and exceptions inside exceptions and negations. These showed nothing wrong:
- 60,000 random phrases kept their readings with other joining words of the same role, capitals, other spaces, square brackets, a last full stop, and names, passages or numbers for their items. Limits of 1 to 3 gave the first of the same rivals, with the right `has_more`.
- 40,000 phrases were written from known trees. Each gave its tree among its readings, unless it had more than the limit of 200.
- A list of 40,000 known names took 0.1 seconds, and 100,000 rivals took 2.3 seconds, with none twice.

### Bugs
All of these answers are settled, so nothing warns the caller.

**1. A passage in single marks is split if a word in it begins with an apostrophe.**

| Input | Right answer | What it gave |
|-|-|-|
| `'Help', 'Live, Summer of '69'` | `all('Help' \| 'Live, Summer of '69')` | `all('Help' \| 'Live \| Summer of '69')` |
| `'Rock and Roll 'til Dawn'` | One item | `all('Rock \| Roll 'til Dawn')` |
| `'Ready, Aim, Get 'Em'` | One item | `all('Ready \| Aim \| Get 'Em')` |

SPEC.md says that a quoted passage is never split. NOTES.md lets an inner mark open a passage only "if every mark then gets closed", and here one doesn't. README.md's limit is for an apostrophe that looks like a closing mark, not an opening one. Giving "Summer of '69" as a name doesn't help, and `'Summer of '69, Live'` stays whole. `1.'Salt, Pepper'` is split too, though its first mark has a partner and touches its passage.

**2. Apostrophes in two known names are taken for a quotation, which swallows the list between them.**

With the names "'N Sync" and "Guns N' Roses":

| Input | Right answer | What it gave |
|-|-|-|
| `'N Sync, Queen, Guns N' Roses` | `all('N Sync \| Queen \| Guns N' Roses)` | One item |
| `anything by 'N Sync except Guns N' Roses` | `anything by 'N Sync except(Guns N' Roses)` | One item, with nothing ruled out |

The caller has said that each mark is part of a name, so nothing here is quoted. The names don't overlap, and `Guns N' Roses, Queen, 'N Sync` gives three items. The second answer includes what was excepted, against rule 6.

**3. Adding a word to the English table makes up wrong endings.**

README.md says to "add to `english_words`" for other joining words. I used `Vocabulary.new` with `english_words`, `english_prefixes` and "plus" as an all-of conjunction. It's the same with nothing added.

| Input | Right answer | What it gave |
|-|-|-|
| `in- or out-of-state` | `one(in-state \| out-of-state)` | `one(in-of-state \| out-of-state)` |
| `five- or twenty-five-year` | `one(five-year \| twenty-five-year)` | `one(five-five-year \| twenty-five-year)` |

NOTES.md says that the hyphens of "out-of" and "twenty-five" don't count, and prose_lists.stet calls those two constants "the tables that `Vocabulary.english` uses". `Vocabulary.english` gives the right answers.

**4. "But not" and "but no" rule out the wrong thing after "anything", "everything" or "all".**

`anything but not pork` gave `all() except(not pork)`, and `anything but no nuts` gave `all() except(no nuts)`. `all but not Sundays` goes the same way. So `ruled_out()` has "not pork", the opposite of what was written, and a caller who looks for pork or nuts there doesn't find them. It should have "pork" and "nuts", as it does for `anything, but not pork`, `any food but not pork` and `any food but no nuts`. NOTES.md says that "but not" is an exception, and that "but no" negates after an item's words.

**5. After ", or similar", the next "and" takes just the last option.**

`Focus, Golf, or similar and insurance` gave `one(Focus | all(Golf | insurance)) etc`, so the Focus comes with no insurance. The phrase can't mean that, since "or similar" stands between the two that were grouped. The right answer is `all(one(Focus | Golf) | insurance)` with its "etc", or rivals that include it (rule 4). By NOTES.md's "with a conjunction right after it, it says nothing about them", it could also be `all(Focus | Golf | insurance) etc`, which is what the phrase gives without its second comma. `pens, paper, and so on or cash` likewise gave `all(pens | one(paper | cash)) etc`. With a comma before "and insurance" there are rivals, but the wrong one is first.

**6. "Anything but" doesn't run to its closing bracket if a conjunction comes before the brackets.**

`vegan or (anything but pork; beef)` gave `one(vegan | all(anything except(pork) | beef))`, which includes beef. NOTES.md says that an exception that comes first in its brackets runs to the closing bracket, so both should be ruled out. They are in `vegan (anything but pork; beef)` and `vegan or (except pork; beef)`.

### For the owner to decide
These follow README.md or NOTES.md, or neither covers them, but they could hurt a user. Each is settled, and the worst come first.

| Input | What happens |
|-|-|
| `everything except dairy, other than butter, and eggs` | Eggs are included. The commas set off the inner exception, and that ends the outer one too. Without the first comma, eggs are ruled out. |
| `no meat, except fish, or dairy` | Dairy is included, since an exception ends a negation. `no meat (except fish) or dairy` rules it out. |
| `neither meat except fish nor dairy`, or `no meat, except fish, nor dairy` | Dairy isn't ruled out. It's in the exception with the fish, as something allowed. |
| `no meat except fish but not tuna` | Tuna isn't ruled out. It's an exception beside the fish, so it looks allowed. |
| `burger (no onions) (no pickles)`, or `fruit (except figs) (except dates)` | Only the last brackets count, so onions and figs aren't ruled out. `tea (no milk) (or coffee)` rules out nothing. |
| `pizza with neither ham nor olives`, or `fruit *except* figs` | It's one item, and nothing is ruled out. NOTES.md says that an "except" counts right after a `*`, but the second `*` hides it. |
| `no nuts; nor dairy` | An item "nor dairy" is included. With a line break for the semicolon, dairy is ruled out. |
| `nothing except water`, or `none except peanuts` | The one thing that's meant is ruled out, and "nothing" or "none" is included. |
| `“The 12” Singles, Vol. 1”`, or `'80s Hits, Vol. 2'` | The passage is split at its comma. README.md's limits have neither case. |
| `"Yesterday," Abbey Road, and "Help!"` | The first two are one item, since a comma inside the marks divides only before another quotation. |
| `A+, A-, B-, O-positive` | The negative blood types become "A-positive" and "B-positive". |
| `3-year- and 4-year-olds`, or `pre- or middle-aged` | The first item becomes "3-year-year-olds" or "predle-aged". |
| `nuts，no dairy` | It's one item. Full-width and Arabic commas divide nothing, and full-width brackets hold nothing together. |
