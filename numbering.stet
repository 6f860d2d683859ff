// Numbers the parts of a contract, a manual or any other tree.

pub module

import ./src/counter
import ./src/frozen as freezing
import ./src/labels { Labeled }
import ./src/outline { Outline }
import ./src/references { References }
import ./src/rows as documents
import ./src/scheme as schemes
import ./src/style
import ./src/tree

pub type Counter = counter.Counter
pub type Form = counter.Form
pub type Style = style.Style
pub type Scheme = schemes.Scheme
pub type Row = documents.Row
pub trait Tree = tree.Tree

pub type SchemeError = schemes.SchemeError
pub type OutlineError = outline.OutlineError
pub type FrozenError = freezing.FrozenError
pub type ReferenceError = references.ReferenceError

// One edition of a document, with a label for each node whose kind has a counter.
pub type Numbering { references: References }

// Numbers the trees under `roots` as one document. `frozen` has the labels that must be kept, by
// their nodes' ids, as `labels` returned them for an earlier edition.
pub fn Numbering.new<T: Tree>(
  scheme: Scheme,
  roots: [T],
  frozen: Map<Text, Text> = Map(),
) -> Numbering fails OutlineError | FrozenError {
  claim if succeeds {
    every id, label in frozen { result.label(id) == label }
  }

  // It does just what `of_rows` does with the tree's rows, so all of that one's claims apply.
  spec rows = tree.flatten(roots)
  claim tree.lists(rows, roots)
  claim succeeds == (Numbering.of_rows(scheme, rows, frozen) succeeds)
  claim if succeeds { identical(result, Numbering.of_rows(scheme, rows, frozen)) }

  Numbering.of_rows(scheme, tree.flatten(roots), frozen)
}

// The same for a tree that's kept some other way, such as a list of headings or a table.
pub fn Numbering.of_rows(scheme: Scheme, rows: [Row], frozen: Map<Text, Text> = Map()) -> Numbering
    fails OutlineError | FrozenError {
  claim if succeeds {
    every id, label in frozen { result.label(id) == label }
  }

  labeled = Labeled(scheme, Outline(scheme, rows), frozen)
  Numbering { references: References(labeled) }
}

// Returns a node's label, such as "4(2)(b)", or none if no numbered node has that id.
pub fn Numbering.label(self, id: Str) -> Str? { @labeled().label(id) }

// Returns what's printed beside a node: "(b)" for 4(2)(b), but "2.3" for 2.3.
pub fn Numbering.short_label(self, id: Str) -> Text? {
  @labeled().short_label(try @labeled().outline.find(id))
}

// Returns every label by its node's id, in reading order.
pub fn Numbering.labels(self) -> Map<Text, Text> {
  var by_id = Map<Text, Text>()
  for at, part in @labeled().outline.parts { by_id[part.id] = @labeled().labels[at] }
  by_id
}

// Words a reference to `target` for someone who reads it in the node `from`, or outside every node
// if that's none. It leaves out what that reader can tell from where they are.
pub fn Numbering.cite(self, target: Str, from: Str? = none) -> Text fails ReferenceError {
  claim if succeeds { @resolve(result, from) == target }

  @references.cite(target, from)
}

// Returns the id of the node that a reference means to someone who reads it in the node `from`, or
// outside every node if that's none.
pub fn Numbering.resolve(self, reference: Str, from: Str? = none) -> Text fails ReferenceError {
  @references.resolve(reference, from)
}

fn Numbering.labeled(self) -> read Labeled { @references.labeled }
