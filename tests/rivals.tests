// Rule 4: the rivals are all the groupings that nothing rules out, with none twice.

import prose_lists { Group, Kind, Node, Parsed, Rivals, Vocabulary }
import ./grouping_model { Gap, Slot, flattened, groupings, phrase_of }
import ./helpers { nodes, sequences }

fn numbers(count: Int) -> List<Text> { List.filled_by(count, at => "{at}") }

fn check(slots: [Slot], words: Vocabulary) {
  phrase = phrase_of(slots, numbers(slots.size))
  readings = nodes(phrase, words)
  expect (phrase, readings.map(node => flattened(node)).sorted())
    == (phrase, groupings(slots).sorted())

  // A limit only cuts that list short. It can't make a phrase look settled, or hide that it cut.
  for limit in Set.of([1, max(readings.size - 1, 1), readings.size]) {
    expected: Parsed = if readings is [only] {
      :settled(only)
    } else {
      :ambiguous(Rivals { readings: readings[..limit], has_more: limit < readings.size })
    }

    expect prose_lists.parse(phrase, words, limit) == expected
  }
}

const first_slot = Slot { gap: :comma }

test "every list of up to six items has the model's groupings" {
  set_time_limit(120s)
  words = Vocabulary.english()
  for gaps in sequences(Gap.all, up_to: 5) {
    check([first_slot] + gaps.map(gap => Slot { gap }), words)
  }
}

const openers: List<Kind?> = [none, :all_of, :one_of]

test "so does every list of up to five with either and both" {
  set_time_limit(120s)
  words = Vocabulary.english()
  steps = openers.flat_map(opener => Gap.all.map(gap => (opener, gap)))
  for taken in sequences(steps, up_to: 4) {
    var slots: List<Slot> = [first_slot]
    for (opener, gap) in taken {
      slots[slots.size - 1].opener = opener
      slots.push(Slot { gap })
    }

    check(slots, words)
  }
}

test "a pair isn't ended by one that's inside its last member" {
  expect nodes("either 0 or both 1 or either 2 or 3 and 4 or 5 and 6")
    .map(node => flattened(node))
    .has("one(0 | all(one(all(one(1 | 2 | 3) | 4) | 5) | 6))")
}

// Returns a reading without its notes, and without the item "X".
fn erased(node: Node) -> Node? {
  :group(group) = node.content else {
    return if "{node}" == "X" { none } else { Node { content: node.content } }
  }

  members = group.members.filter_map(erased)
  if members.size <= 1 { return members.first() }
  Node { content: :group(Group { ..group, members }) }
}

fn bare_readings(phrase: Str, words: Vocabulary) -> List<Text> {
  nodes(phrase, words).filter_map(erased).map(node => flattened(node)).sorted()
}

// The lists with "or X" are among those that are compared with the model.
test "before a comma or at the end, or similar groups a list as one more item would" {
  set_time_limit(120s)
  words = Vocabulary.english()
  (ending, item) = each((" or similar", " or X"), (" and so on", " and X"))
  for gaps in sequences(Gap.all, up_to: 4) {
    slots = [first_slot] + gaps.map(gap => Slot { gap })
    for at in 0..slots.size {
      if slots.get(at + 1) is some(next) and not next.gap.has_comma { continue }
      var trailing = numbers(slots.size), plain = numbers(slots.size)
      trailing[at].add(ending)
      plain[at].add(item)
      var expected = bare_readings(phrase_of(slots, plain), words)
      expected.dedup()
      phrase = phrase_of(slots, trailing)
      expect "{phrase}: {bare_readings(phrase, words)}" == "{phrase}: {expected}"
    }
  }
}

// This doesn't use the model, which sharing_rivals.tests does.
test "with hanging hyphens, no two rivals mean the same" {
  set_time_limit(120s)
  words = Vocabulary.english()
  items: List<Text> = ["a", "either pre-", "pre-", "both post-x", "post-x", "-run"]
  steps =
    items.flat_map(item => Gap.all.map(gap => phrase_of([first_slot, Slot { gap }], [item, ""])))
  for taken in sequences(steps, up_to: 3) {
    readings = nodes(taken.join("") + "post-x", words).map(node => flattened(node))
    expect Set.of(readings).size == readings.size
  }
}

type Slots = List<Slot> where 1 <= it.size <= 9

test "so do longer lists" (slots: Slots) { check(slots, Vocabulary.english()) }
