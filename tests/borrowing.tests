// The text that a reading's items borrow is never more than 100 times the size of the phrase.

import ./helpers { nodes }

fn with_long_ending(sharers: Int) -> Text { "a-, ".repeat(sharers) + "b-" + "x".repeat(50_000) }

test "a phrase can borrow up to 100 times its size" {
  expect nodes(with_long_ending(100))[0].items().size == 101
}

test "one that would borrow more is refused" {
  expect (nodes(with_long_ending(101)).size catch _ { 0 }) == 0
}
