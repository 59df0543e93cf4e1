# Notes

## Open questions about the spec
- **Is a list with no joining word all-of or one-of?** `red, green, blue` is marked all-of, with `is_stated` false.
- **Is `1,2,3` a number?** A comma with a digit on each side never divides, so it stays one item, as `1,000` and `3,5` do.
- **Are words shared without a hyphen?** No. Only a dictionary could tell `red and white wine` from `bread and white wine`.

## Rules that must always hold
1. A known name or a quoted passage is never split.
2. A comma within a number divides nothing.
3. A semicolon always divides more strongly than a comma.
4. If nothing settles how "and" and "or" group, I'm told so, and get the rival groupings: none twice, no more than my limit, and word of any that were left out.
5. Nothing that I wrote is lost or made up. Every word is in one item or is a joining word, and an item's text is what its spans point to.
6. What I named as an exception is never listed as included.
