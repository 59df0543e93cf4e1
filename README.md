# prose_lists

Splits a list that's written as a phrase, such as `red, black and white`, into its items.
