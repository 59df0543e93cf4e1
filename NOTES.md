# Notes

## Open questions about the spec
- **With three exceptions in a row, which need the same joining word?** All of them, so `everything except nuts, dairy other than butter, eggs other than quail` leaves out eggs. Comparing just the last two would include them. The price is that `fruit except figs and excluding dates, greens excluding kale` leaves out greens.
- **Should sharers with both "and" and "or" stay together?** They needn't, so one rival of `fees and short- and medium- or long-term` groups fees with just the first two. Keeping them together would drop that rival.

## Rules that must always hold
1. A known name or a quoted passage is never split.
2. A comma within a number divides nothing.
3. A semicolon always divides more strongly than a comma.
4. If nothing settles how "and" and "or" group, I'm told so, and get the rival groupings: none twice, no more than my limit, and word of any that were left out. When items share words, no rival is lost or made up.
5. Nothing that I wrote is lost or made up. Every word is in one item or is a joining word, and an item's text is what its spans point to.
6. What I named as an exception is never listed as included. That goes for everything that I list after "except:", or inside "(except ...)".
7. The text that a reading's items borrow is never more than 100 times the size of my phrase.

## Other rules
- A joining word has to stand apart, so `R&D` and `rock-and-roll` are single items. One with nothing to join is text, as `OR` is in `WA, OR, and CA`. After a comma, `OR` is a conjunction if anything follows that it could join, whatever its capitals.
- A comma with a digit on each side never divides, so `1,2,3` is one item, as `1,000` and `3,5` are.
- A conjunction that isn't in the last segment before `, and`, `, or` or the end stays within its own commas. `a, b and c, or d` may have three options or two, so both come back as rivals. So do both readings of `eggs and toast, tea or coffee`.
- An "except" counts even if it touches a dash, a colon or a quoted passage, comes right after a dot or a `*`, or has a comma after it, as in `daily except, of course, Sundays`. So `accept, except, expect` leaves out "expect". With a conjunction next, as in `including, excluding, or exempt`, it's text.
- An exception that has a colon right after its joining word, or that comes first in its brackets, runs to the closing bracket or the end of the phrase. It's grouped as a list of its own, and the list outside never resumes in it. It counts if any item at all comes later, so `(excluding or including VAT)` is an exception. An exception inside it comes back beside it, and ends at a semicolon unless it has a colon too, so `x except: a; b except c; d` is `x except(all(a | b | d) | c)`.
- Any other exception runs to the next semicolon or closing bracket, so `fruit except figs, and nuts` leaves out nuts. The list resumes only after an exception that commas set off (`weekdays, except holidays, and Saturdays`), or at an item with an exception of its own (`fruit except figs, vegetables except leeks`). That takes the same joining word, in any capitals, in every exception since the list's last item, and "except for" isn't the same as "except". It never resumes in a clause that begins with an exception, or at an item that "both", "either" or a hanging hyphen ties to the one before it.
- A conjunction with a comma after it is text, unless it isn't in capitals, comes right after an item, and is followed by an aside, as in `tea or, failing that, coffee` and `tea (or, failing that, coffee)`. An aside is words between two commas, with an item after it (not a list in brackets), and with no semicolon or joining word among them, not even "either" or one in brackets. It stays at the start of that item's text, and its commas settle no grouping.
- In `tea or coffee, milk or sugar`, the last conjunction repeats an earlier one, so it doesn't decide what the commas mean.
- Known names that overlap are all kept whole, so they end up in one item. A name matches only whole words.
- A quoted item keeps its quotation marks. The marks are `" "`, `' '`, `“ ”`, `‘ ’`, `„ “`, `« »`, `‹ ›`, `「 」` and `『 』`, and no others protect anything. A `"` after a digit opens nothing, and a single mark is an apostrophe if it has no partner, doesn't touch its passage, or begins a decade such as `'80s`. Passages can hold others: a straight mark at the start of a word opens one if every mark then gets closed. But `„ “` and `“ ”` inside each other are refused as unclosed. `"Emma," "Dune"` is two items, and the first keeps its comma.
- A single mark with a space after it may be an apostrophe, so its passage goes on to a later closing mark that's no more likely to be one. A mark after "s" or a lone "n" is likeliest, and then one after "in" or a digit. So `'Singin' in the Dark, Live'` is one item, and `'Emma' DVD, kids' books` is two. The marks of `'n'` quote nothing.
- Brackets that hold no list, or that have more of the item after them, stay in the item's text. A closing bracket that closes nothing is text. `tea (or coffee)` is a choice of two.
- "Etc." and its like count only where an item could end, so `or similar devices` is an item. They take any dots, `!` and `?` after them. A full stop that ends the phrase is dropped, unless it's in a known name or ends initials such as `U.S.`.
- "Or similar" and "and so on" group the commas before them as a conjunction and one more item would, so `GPS, Focus or similar, insurance` is all-of. With a comma before it, such an ending settles the bare commas that lead up to it. With a conjunction right after it, it says nothing about them.
- An exception at the end of a clause belongs to the whole clause, and one that has a clause to itself belongs to the whole list. One in brackets or in the middle belongs to the item before it, and then so does the clause's last. `Except Sundays` alone is an empty group with an exception.
- "Anything but", "everything but" and "all but" mean "except", so `nuts, all but cashews` has one item. After a conjunction their first word is an item too, as in `vegan or anything but pork`.
- "Not", "no", "without", "neither" and "nor" aren't joining words, and stay in the item's text.
- A hanging hyphen takes everything from the next full item's first hyphen onward, if that's at most one word later than its own. The hyphens of "out-of" and of numbers such as "twenty-five" don't count. But if that item begins with another prefix of the same family and a letter, the ending starts there, as in `in- or outdoor-friendly`. If no ending is found, the item stays as written, with its hyphen. A doubtful ending is restored all the same. Nothing is shared without a hyphen, or across a semicolon or an "except".
- Items that share a full item's ending or its beginning stay together with it in one group, whose commas stand for their conjunction. If they have both "and" and "or" between them, or neither, they're grouped as any other items are. A pair that takes in only some of them can part them, as in `pre- or both post-sale and parts`.
- "Either" and "both" count only at the start of an item, and only if their "or" or "and" follows, or a list in brackets, so `either (tea, coffee)` is one-of. Otherwise they stay in the item's text. A pair can't cross a semicolon or another pair, "both" can't pass a comma before the one at its "and", and of two opening words on one item only the first counts. In `either a or b and either c or d`, the second pair ends the first, unless b and c share words.
- Empty places between commas are skipped, and a line break is only whitespace.
