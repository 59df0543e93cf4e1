# Notes

## Rules that must always hold
1. A known name or a quoted passage is never split.
2. A comma within a number divides nothing.
3. A semicolon always divides more strongly than a comma.
4. If nothing settles how "and" and "or" group, or where a negation ends, I'm told so, and get the rival groupings: none twice, no more than my limit, and word of any that were left out. When items share words, no rival is lost or made up.
5. Nothing that I wrote is lost or made up. Every word is in one item or is a joining word, and an item's text is what its spans point to.
6. What I forbid is never listed as included. No reading includes an item of my exception, such as anything that I list after "except:" or inside "(except ...)", or an item that my negation must reach. No settled answer or first rival includes one that it may reach. Nothing beside them undoes that:
   - Where a negation ends an exception, both count, and every reading rules out what the negation must reach.
   - Whatever negation comes first, what I except with "anything but" after a comma or a semicolon is ruled out, unless it's in a negated item's brackets.
   - An exception in a "free from:" list lets in no later item, unless another negation follows.
   - Breaking a line after a comma or beside a lower-case conjunction lets in nothing that the whole line rules out, unless joining words run together.
7. The text that a reading's items borrow is never more than 100 times the size of my phrase.
8. A phrase with no negating word is read just as it is with a table that has none.
9. Plain items written one to a line give the same reading with bullets as without, whichever kind of line break I use.

## Other rules
These add to what SPEC.md and README.md say, and use README.md's notation.
- A joining word has to stand apart, so `R&D` and `rock-and-roll` are single items. One with nothing to join is text, as `OR` is in `WA, OR, and CA`.
- A comma with a digit on each side never divides, so `1,2,3` is one item, as `1,000` and `3,5` are.
- A conjunction that isn't in the last segment before `, and`, `, or` or the end stays within its own commas. `a, b and c, or d` may have three options or two, so both come back as rivals. So do both readings of `eggs and toast, tea or coffee`.
- An "except" counts even if it touches a dash, a colon or a quoted passage, comes right after a dot or a `*`, or has a comma after it, as in `daily except, of course, Sundays`. So `accept, except, expect` leaves out "expect". With a conjunction next, as in `including, excluding, or exempt`, it's text.
- An exception that runs to the end, since it has a colon right after its joining word or comes first in its brackets, is grouped as a list of its own, and the list outside never resumes in it. It counts if any item at all comes later, so `(excluding or including VAT)` is an exception. An exception inside it comes back beside it, and ends at a semicolon unless it has a colon too, so `x except: a; b except c; d` is `x except(all(a | b | d) | c)`.
- Any other exception runs to the next semicolon or closing bracket, so `fruit except figs, and nuts` leaves out nuts. Unless a negation ends it (see below), the list resumes only after an exception that commas set off (`weekdays, except holidays, and Saturdays`), or at an item with an exception of its own (`fruit except figs, vegetables except leeks`). That takes the same joining word, in any capitals, in every exception since the list's last item, and "except for" isn't the same as "except". So `everything except nuts, dairy other than butter, eggs other than quail` leaves out eggs. Neither of those applies before the list has had an item in that clause, or at an item that "both", "either" or a hanging hyphen ties to the one before it.
- A conjunction with a comma after it is text, unless it isn't in capitals, comes right after an item, and is followed by an aside, as in `tea or, failing that, coffee` and `tea (or, failing that, coffee)`. An aside is words between two commas, with an item after it (not a list in brackets), and with no semicolon or joining word among them, not even "either" or one in brackets. A negating word or a "nor" there is text. It stays at the start of that item's text, and its commas settle no grouping.
- In `tea or coffee, milk or sugar`, the last conjunction repeats an earlier one, so it doesn't decide what the commas mean.
- Known names that overlap are all kept whole, so they end up in one item. A name matches only whole words.
- A quoted item keeps its quotation marks. The marks are `" "`, `' '`, `“ ”`, `‘ ’`, `„ “`, `« »`, `‹ ›`, `「 」` and `『 』`, and no others protect anything. A `"` after a digit opens nothing, and a single mark is an apostrophe if it has no partner, doesn't touch its passage, or begins a decade such as `'80s`. Passages can hold others: a straight mark at the start of a word opens one if every mark then gets closed. But `„ “` and `“ ”` inside each other are refused as unclosed. `"Emma," "Dune"` is two items, and the first keeps its comma.
- A single opening mark that's left with no partner runs to the end of the next passage that begins with a letter or a digit, whose own mark is taken for an apostrophe. So `'Ready, Aim, Get 'Em'` is one item.
- Single marks in known names are left out of that pairing. One of them makes a passage only with the nearest mark, if that's in no name, as in `'N Sync, Live'`.
- A single mark with a space or a line break after it may be an apostrophe, so its passage goes on to a later closing mark that's no more likely to be one. A mark after "s" or a lone "n" is likeliest, and then one after "in" or a digit. So `'Singin' in the Dark, Live'` is one item, and `'Emma' DVD, kids' books` is two. The marks of `'n'` quote nothing.
- Brackets that hold no list, or that have more of the item after them, stay in the item's text. A closing bracket that closes nothing is text. `tea (or coffee)` is a choice of two.
- "Etc." and its like count only where an item could end, so `or similar devices` is an item, and so is the "etc." of `tea, etc. without sugar`. They take any dots, `!` and `?` after them. A full stop that ends the phrase or a line is dropped, unless it's in a known name or ends initials such as `U.S.`.
- "Or similar" and "and so on" group the commas before them as a conjunction and one more item would, so `GPS, Focus or similar, insurance` is all-of. With a comma before it, such an ending settles the bare commas that lead up to it. With a conjunction right after it, it says nothing about them.
- An exception at the end of a clause belongs to the whole clause, and one that has a clause to itself belongs to the whole list. One in brackets or in the middle belongs to the item before it, and then so does the clause's last. `Except Sundays` alone is an empty group with an exception.
- "Anything but", "everything but" and "all but" mean "except", so `nuts, all but cashews` has one item. After a conjunction their first word is an item too, as in `vegan or anything but pork`.
- A hanging hyphen takes everything from the next full item's first hyphen onward, if that's at most one word later than its own. The hyphens of the English compounds don't count. But if that item begins with another prefix of the same family and a letter, the ending starts there, as in `in- or outdoor-friendly`. If no ending is found, the item stays as written, with its hyphen. Nothing is shared across a semicolon.
- Items that share a full item's ending or its beginning stay together with it in one group, whose commas stand for their conjunction. If they have both "and" and "or" between them, or neither, they're grouped as any other items are, so one rival of `fees and short- and medium- or long-term` groups fees with just the first two. A pair that takes in only some of them can part them, as in `pre- or both post-sale and parts`.
- "Either" and "both" count only at the start of an item, and only if their "or" or "and" follows, or a list in brackets, so `either (tea, coffee)` is one-of. Otherwise they stay in the item's text. A pair can't cross a semicolon or another pair, "both" can't pass a comma before the one at its "and", and of two opening words on one item only the first counts. In `either a or b and either c or d`, the second pair ends the first, unless b and c share words.
- Empty places between commas are skipped.

### Lines
- What these notes say of semicolons goes for a line break that divides, in brackets too. No joining word or set phrase runs across one.
- Rule 1 comes first, even before rule 9. A known name or a quoted passage keeps its line breaks, and any bullets and full stops in it. "Twenty-five" and "out-of" aren't known names unless I give them, so `- twenty\n- five` is two.
- Rule 6 comes first too. A word for "except", or one like "without", that ends its line counts as having a colon if the next line begins with an item. So does an "except" with just a comma after it. "No", "not", "never" and "neither" need a real colon, so `yes\nno\nmaybe` is three items.
- An exception or a negation that can reach a colon at the end of a line runs on as if the colon came right after its word, so such a negation has no shorter rivals. The words before the colon stay an item in it. But the colon of `no nuts, tea without:\nmilk` is left to "without", which negates in one of the rivals.
- A conjunction that ends a line, or has a line to itself, is read as if it began the next line, if it stands between items and isn't in capitals.
- An exception or a negation doesn't end at a line break that follows a comma, even one inside a closing mark, or that's beside a conjunction with an item next. "Or similar" counts as both. A negation also goes on at a "nor" on either side of the break. Once the list has resumed, such a break divides as usual, and so it does in the later clauses of an exception that runs to the end.
- If dividing at the other such breaks would undo an exception or a negation, as in `burger (no onions) or,\nfailing that, fries`, none of them in that list divides it.
- A conjunction beside a line break is an item if it has nothing to join, as when it's right after a word for "except" or "without", a negating word's colon or another conjunction. But one in lower case still carries on an earlier exception or negation that reaches it. One in capitals is also an item if it ends a line after "no" or "nor", or is alone on its line. With an item after it on its own line, as in `including\nexcluding\nor exempt`, it joins, unless it's in capitals and follows such a colon.
- Where a line goes on in any of these ways, the break is only whitespace. If the word turns out to be text, as "without" is in a none-of group, its item has the break in it, and any bullet. So does an item with the break in its aside, or in brackets that stay in its text.

### Negations
- A negation that begins an item stands in the list as one item would.
- A negating word has to stand apart, with an item next. Otherwise it's text, as it is inside a none-of group, an aside, or an exception that it doesn't end. Brackets are an item unless they name nothing or begin with a conjunction, so `no (or maybe)` is a choice. "But not" and "not including" are exceptions, even in `fruit but not only apples`, which leaves out "only apples".
- An exception ends, along with any inside it, at a later item that begins with a negation, if a comma or an "and" comes just before that item, and no "or". The list resumes there, even in a clause that begins with the exception, which then belongs to that clause. The negation may be in brackets, or after an aside, an "either" or a "both", as in `anything except pork, either no nuts or no eggs`.
- No negation ends an exception inside a pair that begins within it, before that item, so one does in `both tea except green and no milk`. None does after "except:" or inside "(except ...)". Nor does one end an exception that's in the brackets of an excepted or negated item.
- An item starts after an "either" or "both" whose conjunction comes later in the clause. It also starts after an aside, which then holds the group as its detail.
- "Nor" is text outside a negation. The item after it is always in the group, even if it has a negating word. With a comma after it, it takes in the next two, so `neither tea nor, of course, coffee` has three members.
- A set phrase is text even where it overlaps "with no" or "but no", as in `tea with no more than two sugars`.
- With a colon right after its word, a negation runs to the closing bracket or the end of the phrase. It goes on when an exception in it ends, unless another negation ends that exception. The exception then stays with the item before it, even if it has a clause to itself. One with "anything but" that is kept from the group, as below, goes to the item that the group is a detail of, or else to an all-of group around it.
- Any other reaches at most to a semicolon, a closing bracket, an exception, or the next item that begins with a negation, even in brackets. One that follows an item's words also stops at the next item that has any negation, as `fries (no salt)` does.
- Nor does it pass the last conjunction that an earlier "either" or "both", still waiting for one, could take. Commas inside the group don't hinder that pair. A conjunction that a later "either" or "both" takes isn't one that it could, and "or similar" is one only if there's no other.
- Without a colon it may end sooner, at a comma or an "and", but never before its last "nor", inside a pair that begins within it, or between items that share words. One that begins an item never ends before its last "or" or "or similar". Each end is a rival, the longest first, and what follows it is the list's own. No rival negates an item that the first one doesn't, so `no nuts, tea without: milk; sugar` has an extra first rival that passes the semicolon.
- A none-of group is flat, even with one member, and even over brackets. Its items keep their spans, details and shared words, but nothing is shared across a negating word.
- An "etc." or an exception right after the group's last item belongs to the group, even in brackets, unless the next rule says otherwise. An exception in an earlier item's brackets stays with that item and doesn't end the negation, and one with a clause to itself after the group still belongs to the whole list.
- An exception with "anything but", "everything but" or "all but" right after a comma or a semicolon never belongs to a none-of group, unless it's in a negated item's brackets. Nor does any exception inside that one, or one that's written before the group's first item. It belongs where it would if the group were an ordinary item. If that's the group itself, or somewhere in an exception to it, it goes on an all-of group that isn't stated and has the none-of group as its only member. The group keeps its other exceptions, so `no nuts, anything but pork; except pecans` is `all(none(nuts) except(pecans)) except(pork)`, and `no meat except (fish, anything but tuna)` is `all(none(meat) except(fish)) except(tuna)`.
