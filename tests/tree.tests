import numbering { Numbering, Tree }
import ./samples { contract, listed }

data Element { anchor: Text, tag: Text, inside: List<Element> = [] }

Element is Tree {
  fn id(self) -> Text { @anchor }
  fn kind(self) -> Text { @tag }
  fn children(self) -> [Element] { @inside }
}

fn element(tag: Str, anchor: Str, inside: [Element] = []) -> Element {
  Element { anchor, tag, inside }
}

test "a caller's own tree is walked in reading order" {
  roots = [
    element("clause", "a", [
      element("subclause", "b", [element("paragraph", "c")]),
      element("subclause", "d"),
    ]),
    element("text", "e", [element("clause", "f")]),
  ]

  expect Numbering(contract(), roots).labels().keys().join("") == "abcdf"
  expect listed(Numbering(contract(), roots)) == "1 1(1) 1(1)(a) 1(2) 2"
  expect listed(Numbering(contract(), roots, Map.of_pairs([("f", "1")])))
    == "0A 0A(1) 0A(1)(a) 0A(2) 1"
}

test "a very deep tree is walked" {
  var root = element("clause", "deepest")
  for depth in 0..10_000 {
    root = Element { anchor: "{depth}", tag: "clause", inside: [root] }
  }

  expect Numbering(contract(), [root]).label("deepest") == "10001"
}
