// The text that a reading's items borrow is never more than 100 times the size of the phrase.

import random
import ./helpers { all_items, nodes }

fn with_long_ending(sharers: Int) -> Text { "a-, ".repeat(sharers) + "b-" + "x".repeat(50_000) }

test "a phrase can borrow up to 100 times its size" {
  expect nodes(with_long_ending(100))[0].items().size == 101
}

test "one that would borrow more is refused" {
  expect nodes(with_long_ending(101)) fails :too_much_shared(400)
}

const places: List<(Text, Text)> = [
  ("", "; "),
  ("y (", "); "),
  ("y and (", "), z; "),
  ("y except ", "; "),
  ("y (except z; ", "); "),
  ("y (or ", "); "),
]

// Spaces bring each phrase to the least size that's allowed, at which one of its lists alone may be
// well under the limit. It has two readings, and each of them may borrow that much.
test "the limit is on the bytes of all the endings and beginnings in a reading" (seed: u64) {
  var rng = random.new(seed), phrase = "", borrowed = 0
  for _ in 0..=rng.below(3) {
    sharers = 500 + rng.below(3) * 50
    long = "é".repeat(500 + rng.below(100))
    (before, after) = places[rng.below(places.size)]
    if rng.below(2) == 0 {
      phrase.add("{before}{"a-, ".repeat(sharers)}b-{long}{after}")
      borrowed += sharers * "-{long}".size
    } else {
      phrase.add("{before}{long}-b{", -c".repeat(sharers)}{after}")
      borrowed += sharers * long.size
    }
  }

  phrase.add("p and q or r")
  least = borrowed.ceil_div(100)
  readings = nodes(phrase + " ".repeat(least - phrase.size))
  expect readings.size == 2
  for reading in readings {
    // An item that borrows an ending gives up its own hyphen.
    added = all_items(reading).sum(item => {
      item.text.size - phrase[item.span.start..item.span.end].trim_suffix("-").size
    })

    expect added == borrowed
  }

  expect nodes(phrase + " ".repeat(least - 1 - phrase.size)) fails :too_much_shared(_)
}
