// Rules 3 and 4: a clause, or a list in brackets, is read just as it would be alone, and acts as
// one item in the list around it. So the whole has every combination of its parts' readings, and no
// other.

import prose_lists { Kind, Vocabulary }
import random
import ./grouping_model { Gap, Slot, flattened, groupings }
import ./helpers { nodes, readings, sequences }
import ./phrases { Fragment, add_strays, plain_list, text_of, vocabulary }

// A part of a phrase as it's written, and as each of its readings is printed.
type Part { text: Text, readings: List<Text> }

// Returns a list that may have any fragments, but that no semicolon or stray bracket ends early.
fn draw_list(edit rng: random.Rng, words: Vocabulary) -> Part {
  var fragments = plain_list(edit rng).first_items(6) + [Fragment.comma, :plain]
  if rng.below(3) == 0 { fragments.extend([:except_word, :number, :or_word, :quoted]) }
  add_strays(edit fragments, rng.below(3), edit rng)

  text = text_of([Fragment.plain] + fragments, only_inside: [";"])
  Part { text, readings: readings(text, words) }
}

// These stand for the parts in the list around them.
fn markers(count: Int) -> List<Text> { List.filled_by(count, at => "<{at}>") }

fn combinations(outer: [Text], parts: [Part]) -> List<Text> {
  var found = copy outer
  for at, part in parts {
    found = found.flat_map(text => part.readings.map(reading => text.replace("<{at}>", reading)))
  }

  found
}

// The limit leaves room for a rival that shouldn't be there.
fn check(phrase: Str, expected: [Text], words: Vocabulary) {
  actual = readings(phrase, words, limit: expected.size + 1)
  expect (phrase, actual.sorted()) == (phrase, expected.sorted())
}

const clause_gaps: List<Gap> = Gap.all.filter(gap => gap.has_comma)

test "up to seven clauses are joined as the model joins items that have commas" {
  words = Vocabulary.english()
  for gaps in sequences(clause_gaps, up_to: 6) {
    slots = ([Gap.comma] + gaps).map(gap => Slot { gap })
    phrase = grouping_model.phrase_of(slots, List.filled_by(slots.size, at => "{at}"), comma: ";")
    expect nodes(phrase, words).map(node => flattened(node)).sorted() == groupings(slots).sorted()
  }
}

test "nothing in a clause reaches past a semicolon" (seed: u64) {
  words = vocabulary()
  var rng = random.new(seed)
  for _ in 0..10 {
    clauses = List.filled_by(2 + rng.below(3), _ => draw_list(edit rng, words))
    slots = clauses.map(_ => Slot { gap: clause_gaps[rng.below(clause_gaps.size)] })
    outer = readings(grouping_model.phrase_of(slots, markers(slots.size), comma: ";"), words)
    phrase = grouping_model.phrase_of(slots, clauses.map(clause => clause.text), comma: ";")
    check(phrase, combinations(outer, clauses), words)
  }
}

test "a clause that's an exception is left out of the whole list, wherever it is" (seed: u64) {
  words = vocabulary()
  var rng = random.new(seed)
  parts = List.filled_by(2, _ => draw_list(edit rng, words))
  (first, second) = (parts[0].text, parts[1].text)
  expected = combinations(["one(<0> | <1>) except(all(x | y | z))"], parts)
  check("{first}; or {second}; except x, y, and z", expected, words)
  check("{first}; except x, y, and z; or {second}", expected, words)
  check("except x, y, and z; {first}; or {second}", expected, words)
}

const openers: List<Kind?> = [none, none, :all_of, :one_of]

test "nothing in brackets reaches outside them" (seed: u64) {
  words = vocabulary()
  var rng = random.new(seed)
  for _ in 0..10 {
    parts = List.filled_by(1 + rng.below(4), _ => draw_in_brackets(edit rng, words))
    slots = parts.map(part => Slot {
      gap: Gap.all[rng.below(Gap.all.size)],
      // An opening word just before brackets is theirs, and pairs.tests has those.
      opener: if part.text.starts_with("x") { openers[rng.below(openers.size)] } else { none },
    })

    outer = readings(grouping_model.phrase_of(slots, markers(slots.size)), words)
    phrase = grouping_model.phrase_of(slots, parts.map(part => part.text))
    check(phrase, combinations(outer, parts), words)
  }
}

// Returns a group, an item's details, or brackets that continue a list.
fn draw_in_brackets(edit rng: random.Rng, words: Vocabulary) -> Part {
  list = draw_list(edit rng, words)
  match rng.below(3) {
    0 => Part { text: "[{list.text}]", readings: list.readings }
    1 => Part {
      text: "x [a, {list.text}]",
      readings: readings("a, {list.text}", words).map(details => "x details({details})"),
    }
    else => Part { text: "y [or {list.text}]", readings: readings("y, or {list.text}", words) }
  }
}
