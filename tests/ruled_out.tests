import prose_lists { Item, Node, Span }
import ./helpers { ruled_out, texts }

test "exceptions are ruled out at any depth, in written order" {
  expect ruled_out("tea or coffee") == []
  expect ruled_out("except a; x (y except b, c), z except d") == ["a", "b", "c", "d"]
  expect ruled_out("x except fruit (figs, dates)") == ["fruit", "figs", "dates"]
  expect ruled_out("x except dairy (except butter)") == ["dairy", "butter"]
}

fn item(text: Str, start: Size) -> Node {
  Node { content: :item(Item { text, span: Span { start, end: start + text.size } }) }
}

test "a none-of group includes nothing, and rules out its members but not its exceptions" {
  group = Node { content: :none_of([item("a", 3), item("b", 6)]), exceptions: [item("c", 15)] }
  expect "{group}" == "none(a | b) except(c)"
  expect group.items() == []
  expect texts(group.ruled_out()) == ["a", "b"]
}
