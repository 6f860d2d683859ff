import numbering { Counter, Numbering, OutlineError, Scheme, Tree }
import random
import ./model { Model }
import ./samples { contract, listed }

data Element { anchor: Text, tag: Text, inside: List<Element> = [] }

Element is Tree {
  fn id(self) -> Text { @anchor }
  fn kind(self) -> Text { @tag }
  fn children(self) -> [Element] { @inside }
}

fn element(tag: Str, anchor: Str, inside: [Element] = []) -> Element {
  Element { anchor, tag, inside }
}

test "a caller's own tree is walked in reading order" {
  roots = [
    element("clause", "a", [
      element("subclause", "b", [element("paragraph", "c")]),
      element("subclause", "d"),
    ]),
    element("text", "e", [element("clause", "f")]),
  ]

  expect Numbering(contract(), roots).labels().keys().join("") == "abcdf"
  expect listed(Numbering(contract(), roots)) == "1 1(1) 1(1)(a) 1(2) 2"
  expect listed(Numbering(contract(), roots, Map.of_pairs([("f", "1")])))
    == "0A 0A(1) 0A(1)(a) 0A(2) 1"
}

test "a very deep tree is walked" {
  var root = element("clause", "deepest")
  for depth in 0..10_000 {
    root = Element { anchor: "{depth}", tag: "clause", inside: [root] }
  }

  expect Numbering(contract(), [root]).label("deepest") == "10001"
}

test "each level of a deep tree is a scope of its own" {
  var root = element("item", "deepest")
  for depth in 0..300 {
    root = element("item", "{depth}", [element("item", "leaf {depth}"), root])
  }

  scheme = Scheme([Counter { kinds: ["item"], form: :dotted, restarts_in: ["item"] }])
  expect Numbering(scheme, [root]).label("deepest") == "1" + ".2".repeat(300)
}

// The model's nodes that are directly inside one node, or in none.
fn elements(model: Model, parent: Int?) -> List<Element> {
  List
    .filled_by(model.rows.size, at => at)
    .filter(at => model.path(at).get(1) == parent)
    .map(at => element(model.rows[at].kind, model.rows[at].id, elements(model, at)))
}

test "a tree of any shape gets the model's labels, and the references of its rows" (seed: u64) {
  var rng = random.new(seed)
  model = Model.deep(edit rng, 20)
  numbers = Numbering(model.scheme(), elements(model, none))
  for at, label in model.first_labels() { expect numbers.label(model.rows[at].id) == label }

  of_rows = model.numbered()
  for id, _ in of_rows.labels() {
    for row in model.rows { expect numbers.cite(id, row.id) == of_rows.cite(id, row.id) }
  }
}

test "two nodes can't share an id, whether or not they're numbered" {
  first = element(each("clause", "text"), "twin")
  second = element(each("clause", "Part", "text"), "twin")
  roots = each(
    [first, second].list(),
    [element(first.tag, "twin", [second])].list(),
    [first, element("Schedule", "between"), element("text", "around", [second])].list(),
  )
  expect Numbering(contract(), roots) fails OutlineError.repeated_id("twin")
}
