// Laws about several calls, and a tree to prove the generic code on. Only the prover reads this
// file.

import ./numbering { Numbering, Row, Scheme, Tree }
import ./src/rows {
  are_sound, has_sound_label, includes, is_document, label_at, scope_of, share_a_series,
}

// Whatever is inserted, and wherever, a new edition can keep all of the last one's labels, or any
// of them. So there's always room.
pub fn amend(
  scheme: Scheme,
  before: [Row],
  first_frozen: Map<Text, Text>,
  after: [Row],
  positions: [Size],
  kept: Map<Text, Text>,
) {
  proved require is_document(scheme, after), only_inserts(scheme, before, after, positions)

  claim succeeds

  published = Numbering.of_rows(scheme, before, first_frozen) catch _ { return }
  labels = published.labels()
  if kept.any((id, label) => labels.get(id) != label) { return }

  proof inserting_keeps_labels_sound(scheme, before, after, positions, labels)
  _ = Numbering.of_rows(scheme, after, kept)
}

// Each old row is still there, at its entry in `positions`, with its kind, its scope and its order.
spec fn only_inserts(scheme: Scheme, before: [Row], after: [Row], positions: [Size]) -> Bool {
  positions.size == before.size and every at, position in positions {
    position < after.size
      and after[position].id == before[at].id
      and after[position].kind == before[at].kind
      and scope_of(scheme, after, position) == positions.get(scope_of(scheme, before, at) else -1)
      and every i in 0..at { positions[i] < position }
  }
}

proof fn inserting_keeps_labels_sound(
  scheme: Scheme,
  before: [Row],
  after: [Row],
  positions: [Size],
  labels: Map<Text, Text>,
) {
  require is_document(scheme, after), only_inserts(scheme, before, after, positions)
  require are_sound(scheme, before, labels)

  claim are_sound(scheme, after, labels)

  prove every at, position in positions {
    label_at(after, labels, position) == label_at(before, labels, at)
  }

  prove every at, position in positions { has_sound_label(scheme, after, labels, position) } by {
    prove has_sound_label(scheme, before, labels, at)
  }
}

// Generic code is proved for the types that it's given, and a Node can have any shape at all.
pub data Node { name: Text, sort: Text, inside: List<Node> }

Node is Tree {
  fn id(self) -> Text { @name }
  fn kind(self) -> Text { @sort }
  fn children(self) -> [Node] { @inside }
}

pub fn number_tree(scheme: Scheme, roots: [Node], frozen: Map<Text, Text>) -> Numbering {
  Numbering(scheme, roots, frozen)
}
