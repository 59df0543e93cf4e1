import ./draft { DraftItem }
import ./tree { Span }

// These drafts come from no phrase, so each item is printed as its offset.
fn shown(node: Draft) -> Text {
  expect node.details.is_empty() and node.exceptions.is_empty() and node.trails_off is none
  match node.content {
    :item(item) => "{item.span.start}"
    :group(inner) => {
      label = if inner.kind == :all_of { "all" } else { "one" }
      "{label}({inner.members.map(shown).join(" | ")})"
    }
    :none_of(_) => panic("a chain makes no none-of group")
  }
}

// Groups the operands 0, 1, 2 and so on in every way, with these kinds of link between them.
fn groupings(kinds: [Kind]) -> List<Text> {
  operands = List.filled_by(kinds.size + 1, index => Operand {
    link: Link { kind: if index == 0 { none } else { kinds[index - 1] } },
    node: Draft { content: :item(DraftItem { span: Span { start: index, end: index + 1 } }) },
  })

  var choices = Choices.new(), found = List<Text>()
  loop {
    found.push(shown(group(operands, edit choices).node))
    if not choices.advance() { return found }
  }
}

expect groupings([]) == ["0"]
expect groupings([:one_of, :one_of]) == ["one(0 | 1 | 2)"]
expect groupings([:all_of, :one_of]) == ["one(all(0 | 1) | 2)", "all(0 | one(1 | 2))"]
expect groupings([:one_of, :all_of]) == ["one(0 | all(1 | 2))", "all(one(0 | 1) | 2)"]

// The model brackets the chain in pairs in every way, and then drops the brackets that say nothing.
type Bracketing { label: Text, inside: Text }

fn Bracketing.within(self, label: Str) -> Text {
  if @label == "" or @label == label { @inside } else { "{@label}({@inside})" }
}

fn bracketings(kinds: [Kind], first: Int, last: Int) -> List<Bracketing> {
  if first == last { return [Bracketing { label: "", inside: "{first}" }] }

  var found = List<Bracketing>()
  for split in first..last {
    label = if kinds[split] == :all_of { "all" } else { "one" }
    for left in bracketings(kinds, first, split) {
      for right in bracketings(kinds, split + 1, last) {
        found.push(Bracketing { label, inside: "{left.within(label)} | {right.within(label)}" })
      }
    }
  }

  found
}

test "every grouping of up to seven operands is found exactly once" {
  for size in 0..=6 {
    for bits in 0..(1 << size) {
      kinds = List.filled_by(size, at => Kind.all[(bits >> at) & 1])
      expected = Set.of(bracketings(kinds, 0, size).map(each_one => each_one.within("")))
      expect groupings(kinds).sorted() == expected.keys().sorted()
    }
  }
}
