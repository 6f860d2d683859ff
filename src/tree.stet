// Walks a caller's own tree.

import ./rows { Row }

pub trait Tree {
  // Names the node in references and frozen labels, so it has to stay the same between editions.
  id(self) -> Text
  kind(self) -> Text
  children(self) -> [Self]
}

// Lists the nodes in reading order. It keeps its own stack, so that any depth will do.
pub fn flatten<T: Tree>(roots: [T]) -> List<Row> {
  var rows = List<Row>(), unvisited = List<[T]>()
  unvisited.push(roots)
  while unvisited.pop() is some(siblings) {
    node = siblings.first() else continue
    rows.push(Row { id: node.id(), kind: node.kind(), depth: unvisited.size })
    unvisited.push(siblings[1..])
    unvisited.push(node.children())
  }

  rows
}
