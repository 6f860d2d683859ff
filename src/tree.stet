// Walks a caller's own tree.

import ./rows { Row }

pub trait Tree {
  // Names the node in references and frozen labels, so it has to stay the same between editions.
  id(self) -> Text
  kind(self) -> Text
  children(self) -> [Self]
}

// Lists the nodes in reading order. It keeps its own stack, so that any depth will do.
pub fn flatten<T: Tree>(roots: [T]) -> List<Row> {
  claim lists(result, roots)

  var rows = List<Row>(), unvisited = List<[T]>()
  unvisited.push(roots)
  while unvisited.pop() is some(siblings) {
    invariant every limit: Size {
      if every row in rows { row.depth < limit } {
        rows + rows_to_come(unvisited, limit) == rows_of(roots, 0, limit)
      }
    }

    node = siblings.first() else continue
    rows.push(Row { id: node.id(), kind: node.kind(), depth: unvisited.size })
    unvisited.push(siblings[1..])
    unvisited.push(node.children())
  }

  rows
}

// Whether the rows are the whole of these trees, however far down one looks.
pub spec fn lists<T: Tree>(rows: [Row], roots: [T]) -> Bool {
  every limit: Size {
    if every row in rows { row.depth < limit } { rows == rows_of(roots, 0, limit) }
  }
}

// A node comes first, then all that's inside it, and then its later siblings. The limit is there
// because nothing says that a caller's tree ends.
spec fn rows_of<T: Tree>(nodes: [T], depth: Size, limit: Size) -> [Row] {
  decreases (limit - depth, nodes.size)

  if nodes.size == 0 or depth >= limit { return [] }
  [Row { id: nodes[0].id(), kind: nodes[0].kind(), depth }]
    + rows_of(nodes[0].children(), depth + 1, limit)
    + rows_of(nodes[1..], depth, limit)
}

spec fn rows_to_come<T: Tree>(unvisited: [[T]], limit: Size) -> [Row] {
  if unvisited.size == 0 { return [] }
  depth = unvisited.size - 1
  (if depth < limit { rows_of(unvisited[depth], depth, limit) } else { [] })
    + rows_to_come(unvisited[..depth], limit)
}
