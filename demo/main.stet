// Prints the list in each argument as an outline. With no arguments, it shows some samples.

import prose_lists { Node, Vocabulary }

const samples: List<Text> = [
  "Sales, Research and Development, or pre- and post-sale support",
  "fruit (figs, dates, etc.); weekdays except holidays",
  "soup and bread or salad",
  "vegetarian, no nuts or dairy",
]

fn print_node(node: Node, indent: Str) {
  match node.content {
    :item(item) => Console.print("{indent}{item.text}  [{item.span.start}..{item.span.end}]")
    :group(group) => {
      Console.print(
        indent + match group.kind {
          :all_of => "all of:"
          :one_of => "one of:"
        }
      )
      for member in group.members { print_node(member, "{indent}  ") }
    }
    :none_of(members) => print_section("none of:", members, indent)
  }

  print_section("in detail:", node.details, "{indent}  ")
  print_section("except:", node.exceptions, "{indent}  ")
  if node.trails_off is not none { Console.print("{indent}  (and it goes on)") }
}

fn print_section(title: Str, nodes: [Node], indent: Str) {
  if not nodes.is_empty() { Console.print("{indent}{title}") }
  for node in nodes { print_node(node, "{indent}  ") }
}

fn print_phrase(phrase: Str, vocabulary: Vocabulary) {
  Console.print(phrase)
  match prose_lists.parse(phrase, vocabulary, limit: 4) {
    :settled(node) => print_node(node, "  ")
    :ambiguous(rivals) => {
      for node in rivals.readings { print_section("could be:", [node], "  ") }
      if rivals.has_more { Console.print("  and there are more readings") }
    }
  }
}

fn main() {
  vocabulary = Vocabulary.english(["Research and Development"])
  given = Env.args().map(arg => arg.utf8_lossy())
  for phrase in if given.is_empty() { samples } else { given } { print_phrase(phrase, vocabulary) }
}
