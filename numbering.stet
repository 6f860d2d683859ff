// Numbers the parts of a contract, a manual or any other tree.

pub module

import ./src/counter
import ./src/frozen as freezing
import ./src/labels { Labeled, counting_gives_labels }
import ./src/list_grammar
import ./src/outline { Outline, rules_agree, series_agree }
import ./src/references {
  References, are_in_reading_order, is_opening, is_place, part_at, wording_of,
}
import ./src/rows as rules {
  are_sound, includes, is_counted, is_document, is_numbered, share_a_series, unprinted_scope,
}
import ./src/scheme as schemes
import ./src/style
import ./src/tree

pub type Conjunction = list_grammar.Conjunction
pub type Counter = counter.Counter
pub type Form = counter.Form
pub type Style = style.Style
pub type Scheme = schemes.Scheme
pub type Row = rules.Row
pub trait Tree = tree.Tree

pub type SchemeError = schemes.SchemeError
pub type OutlineError = outline.OutlineError
pub type FrozenError = freezing.FrozenError
pub type ReferenceError = references.ReferenceError
pub type NoTargets = references.NoTargets

// One edition of a document, with a label for each node whose kind has a counter.
pub type Numbering { references: References }

// Numbers the trees under `roots` as one document. `frozen` has the labels that must be kept, by
// their nodes' ids, as `labels` returned them for an earlier edition.
pub fn Numbering.new<T: Tree>(
  scheme: Scheme,
  roots: [T],
  frozen: Map<Text, Text> = Map(),
) -> Numbering fails OutlineError | FrozenError {
  claim if succeeds {
    every id, label in frozen { result.label(id) == label }
  }

  // It does just what `of_rows` does with the tree's rows, so all of that one's claims apply.
  spec rows = tree.flatten(roots)
  claim tree.lists(rows, roots)
  claim succeeds == (Numbering.of_rows(scheme, rows, frozen) succeeds)
  claim if succeeds { identical(result, Numbering.of_rows(scheme, rows, frozen)) }

  Numbering.of_rows(scheme, tree.flatten(roots), frozen)
}

// The same for a tree that's kept some other way, such as a list of headings or a table.
pub fn Numbering.of_rows(scheme: Scheme, rows: [Row], frozen: Map<Text, Text> = Map()) -> Numbering
    fails OutlineError | FrozenError {
  claim never panics
  claim terminates
  claim (fails OutlineError) == not is_document(scheme, rows)

  // References are worded and read in this scheme and these rows.
  claim if succeeds {
    identical(result.labeled().scheme, scheme) and result.labeled().outline.describes(scheme, rows)
  }

  // A frozen label never changes.
  claim if succeeds {
    every id, label in frozen { result.label(id) == label }
  }

  // Every numbered row has a label, and the labels keep the rules.
  claim if succeeds {
    every row in rows {
      (result.label(row.id) is not none) == is_numbered(scheme, row)
    }
  }

  claim if succeeds { are_sound(scheme, rows, result.labels()) }

  // With nothing frozen, each series counts 1, 2, 3.
  claim if succeeds and frozen.is_empty() {
    every at in 0..rows.size { is_counted(scheme, rows, result.labels(), at) }
  }

  // Frozen labels are accepted if they're sound, or would be with the labels that they're built on.
  claim every labels: Map<Text, Text> {
    if is_document(scheme, rows) and are_sound(scheme, rows, labels) and includes(labels, frozen) {
      succeeds
    }
  }

  // A short label is the whole one, except that one in brackets leaves out the label of its scope.
  claim if succeeds {
    every at, row in rows {
      if result.short_label(row.id) is some(short) {
        if unprinted_scope(scheme, rows, at) is some(scope) {
          result.label(rows[scope].id) is some(stem)
            and result.label(row.id) is some(whole)
            and whole.bytes == stem.bytes + short.bytes
        } else {
          result.label(row.id) == short
        }
      }
    }
  }

  // No two rows in one series and scope have the same thing printed beside them.
  claim if succeeds {
    every j, later in rows {
      every i in 0..j {
        if share_a_series(scheme, rows, i, j) {
          result.short_label(rows[i].id) != result.short_label(later.id)
        }
      }
    }
  }

  outline = Outline(scheme, rows)
  prove every labels: Map<Text, Text> {
    outline.allows(scheme, labels) == are_sound(scheme, rows, labels)
  } by {
    rules_agree(outline, scheme, rows, labels)
  }

  prove every j, later in outline.parts {
    every i in 0..j {
      (outline.parts[i].series == later.series)
        == share_a_series(scheme, rows, outline.parts[i].row, later.row)
    }
  } by {
    series_agree(outline, scheme, rows, i, j)
  }

  labeled = Labeled(scheme, outline, frozen)
  prove every at in 0..rows.size {
    if frozen.is_empty() { is_counted(scheme, rows, labeled.by_id(), at) }
  } by {
    counting_gives_labels(labeled, rows, labeled.by_id(), at)
  }

  Numbering { references: References(labeled) }
}

// Returns a node's label, such as "4(2)(b)", or none if no numbered node has that id.
pub fn Numbering.label(self, id: Str) -> Str? { @labeled().label(id) }

// Returns what's printed beside a node: "(b)" for 4(2)(b), but "2.3" for 2.3.
pub fn Numbering.short_label(self, id: Str) -> Text? {
  claim never panics
  claim (result is none) == (@label(id) is none)

  @labeled().short_label(try @labeled().outline.find(id))
}

// Returns every label by its node's id, in reading order.
pub fn Numbering.labels(self) -> Map<Text, Text> {
  claim never panics
  claim every id: Text { result.get(id) == @label(id) }
  claim result.keys() == @labeled().outline.parts.map(part => part.id)

  @labeled().by_id()
}

// Words a reference to `target` for someone who reads it in the node `from`, or outside every node
// if that's none. It leaves out what that reader can tell from where they are. If it
// `begins_sentence`, a first letter from a to z is a capital, unless that could be taken for
// another kind, or would change its meaning.
pub fn Numbering.cite(self, target: Str, from: Str? = none, begins_sentence: Bool = false) -> Text
    fails ReferenceError {
  claim never panics
  claim terminates
  claim if succeeds { @resolve(result, from) == target }
  claim succeeds == (@label(target) is not none and is_place(@labeled(), from))
  claim if succeeds and not begins_sentence {
    @labeled().outline.find(target) is some(at)
      and result == wording_of(@labeled(), at, part_at(@labeled(), from))
  }

  claim if succeeds and begins_sentence {
    @labeled().outline.find(target) is some(at)
      and is_opening(
        @labeled(),
        wording_of(@labeled(), at, part_at(@labeled(), from)),
        result.bytes,
      )
  }

  @references.cite(target, from, begins_sentence)
}

// Returns the id of the node that a reference means to someone who reads it in the node `from`, or
// outside every node if that's none. Its first letter may be a capital, to begin a sentence.
pub fn Numbering.resolve(self, reference: Str, from: Str? = none) -> Text fails ReferenceError {
  claim never panics
  claim terminates
  claim if not is_place(@labeled(), from) {
    fails :unknown_id(_)
  } else {
    match @references.meaning_in_sentence(reference, part_at(@labeled(), from)) {
      :one(at) => succeeds and @labeled().outline.find(result) == at
      :nothing => fails :no_match(_)
      :several => fails :ambiguous(_)
    }
  }

  @references.resolve(reference, from)
}

// Words one reference to several targets, such as "clauses 2, 4 to 6 and 9". Their order and any
// repeats don't matter. It fails as ambiguous if odd names or labels would give it two readings.
// `begins_sentence` is as for `cite`.
pub fn Numbering.cite_all(
  self,
  targets: [Text],
  from: Str? = none,
  conjunction: Conjunction = :all_of,
  begins_sentence: Bool = false,
) -> Text fails ReferenceError | NoTargets {
  claim never panics
  claim terminates
  claim (fails NoTargets) == targets.is_empty()
  claim if succeeds {
    is_place(@labeled(), from) and every id in targets { @label(id) is not none }
  }

  // One target is worded as `cite` words it.
  claim if targets.size > 0 and every id in targets { id == targets[0] } {
    succeeds == (@cite(targets[0], from, begins_sentence) succeeds)
      and if succeeds { result == @cite(targets[0], from, begins_sentence) }
  }

  // Beginning a sentence changes no more than its first letter, and never makes it fail.
  claim if begins_sentence {
    succeeds == (@references.cite_all(targets, from, conjunction, false) succeeds)
      and if succeeds {
        is_opening(
          @labeled(),
          @references.cite_all(targets, from, conjunction, false).bytes,
          result.bytes,
        )
      }
  }

  // It reads back as exactly its targets.
  claim if succeeds {
    @resolve_all(result, from) succeeds
      and every id: Text { @resolve_all(result, from).has(id) == targets.has(id) }
  }

  @references.cite_all(targets, from, conjunction, begins_sentence)
}

// Returns the ids of the nodes that a list such as "clauses 2, 4 to 6 and 9" means, in reading
// order and each once. If an item has no meaning or several, the failure quotes that item.
// The first letter of the whole list may be a capital.
pub fn Numbering.resolve_all(self, reference: Str, from: Str? = none) -> List<Text>
    fails ReferenceError {
  claim never panics
  claim terminates
  claim if @resolve(reference, from) succeeds { succeeds and result == [@resolve(reference, from)] }
  claim if succeeds { are_in_reading_order(@labeled(), result) }

  @references.resolve_all(reference, from)
}

fn Numbering.labeled(self) -> read Labeled { @references.labeled }
