// Rule 4: when items share words, no rival grouping is lost or made up.

import prose_lists { Kind, Node, Vocabulary }
import ./grouping_model { Gap, Slot, Stretch, flattened, groupings, phrase_of }
import ./helpers { nodes, readings, sequences, settled }

test "sharers with both conjunctions between them have rivals" {
  expect readings("short- and medium- or long-term") == [
    "one(all(short-term | medium-term) | long-term)",
    "all(short-term | one(medium-term | long-term))",
  ]
}

test "no rival parts items that share a beginning" {
  expect settled("state-owned and -run or private") == "one(all(state-owned | state-run) | private)"
}

test "a donor's ending and its beginning are shared by one row of items" {
  expect readings("pre- and post-sale or -lease") == [
    "one(all(pre-sale | post-sale) | post-lease)",
    "all(pre-sale | one(post-sale | post-lease))",
  ]
  expect settled("pre- and post-sale, or -lease") == "one(all(pre-sale | post-sale) | post-lease)"
  expect settled("pre- or post-sale, -lease") == "one(pre-sale | post-sale | post-lease)"
}

// What an item shares with the one before it.
type Share = nothing | ending | beginning

// The items are "a0", "a1" and so on, and donors end in "-x". The first one's share is nothing.
fn written(shares: [Share], at: Int) -> Text {
  next = shares.get(at + 1)
  if shares[at] == :beginning { return "-a{at}" }
  if next == Share.ending { return "a{at}-" }
  if shares[at] == :ending or next == Share.beginning { "a{at}-x" } else { "a{at}" }
}

fn check(slots: [Slot], shares: [Share], words: Vocabulary) {
  var rows = List<Stretch>()
  for at, share in shares {
    if share == :nothing { rows.push(Stretch { first: at, last: at }) }
    rows[rows.size - 1].last = at
  }

  phrase = phrase_of(slots, List.filled_by(slots.size, at => written(shares, at)))
  parsed = nodes(phrase, words)
  expect parsed[0].items().count(item => item.shared is not none) == slots.size - rows.size

  found = parsed.map(node => flattened(numbered(node))).sorted()
  expected = groupings(slots, rows).sorted()
  expect "{phrase}: {found}" == "{phrase}: {expected}"
}

// Names each item by its number alone, as the model does.
fn numbered(take node: Node) -> Node {
  match edit node.content {
    :item(item) => {
      from_last = item.text.cut_last('a').1 else panic("an item has an a")
      item.text = copy from_last.trim_suffix("-x")
    }
    :group(group) => group.members = group.members.map(member => numbered(member))
    :none_of(_) => panic("these lists have no negation")
  }

  node
}

const first_slot = Slot { gap: :comma }

type Step { opener: Kind?, gap: Gap, share: Share }

// Each step's opening word goes on the item before its gap.
fn check_lists(openers: [Kind?], up_to: Int) {
  words = Vocabulary.english()
  steps = openers.flat_map(opener => Gap.all.flat_map(gap => Share.all.map(share => Step {
    opener,
    gap,
    share,
  })))

  for taken in sequences(steps, up_to: up_to - 1) {
    var slots = [first_slot] + taken.map(step => Slot { gap: step.gap }), can_write = true
    for at, step in taken {
      slots[at].opener = step.opener

      // An item that takes a beginning starts with its hyphen, and takes no ending.
      if taken.get(at - 1)?.share == Share.beginning
          and (step.opener is not none or step.share == :ending) {
        can_write = false
      }
    }

    if can_write {
      check(slots, [Share.nothing] + taken.map(step => step.share), words)
    }
  }
}

test "every list of up to five items that share words has the model's groupings" {
  set_time_limit(120s)
  check_lists([none], up_to: 5)
}

test "so does every list of up to four with either and both" {
  set_time_limit(120s)
  check_lists([none, :all_of, :one_of], up_to: 4)
}
