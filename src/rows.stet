// A document as a list of rows, and the rules for its parents, its scopes and its labels.
//
// The spec functions here are the rules that the proofs hold the code to. In them, an `Int?` is the
// position of a row, or none for the document.

import ./counter { Counter }
import ./number { Number }
import ./scheme { Scheme }

// One node of a document, in a list that's in reading order. Its parent is the nearest earlier row
// of smaller depth, so depths may skip, as headings do.
pub data Row { id: Text, kind: Text, depth: Int }

// Every kind is in the scheme, and no id is used twice.
pub spec fn is_document(scheme: Scheme, rows: [Row]) -> Bool {
  every j, row in rows {
    scheme.knows(row.kind) and every i in 0..j { rows[i].id != row.id }
  }
}

// Whether some labels, by their nodes' ids, keep every rule. They needn't cover the whole document.
pub spec fn are_sound(scheme: Scheme, rows: [Row], labels: Map<Text, Text>) -> Bool {
  (every id, _ in labels {
    any row in rows { row.id == id }
  }) and every at in 0..rows.size { has_sound_label(scheme, rows, labels, at) }
}

// A label is a number in its counter's style, after the label of its scope unless it's plain. It's
// higher than each earlier one in its series and scope, and isn't the same.
pub spec fn has_sound_label(scheme: Scheme, rows: [Row], labels: Map<Text, Text>, at: Int) -> Bool {
  label = label_at(rows, labels, at) else return true
  counter = scheme.counter_for(rows[at].kind)
  scope = counter.stem_in(scope_of(scheme, rows, at))
  stem = label_at(rows, labels, scope)
  is_numbered(scheme, rows[at])
    and (stem is none) == (scope is none)
    and counter.could_write(stem, label)
    and every i in 0..at {
      if share_a_series(scheme, rows, i, at) and label_at(rows, labels, i) is some(earlier) {
        earlier != label and counter.is_lower(stem, earlier, label)
      }
    }
}

// Whether a row's label, if it has one, spells its ordinal with no suffix.
pub spec fn is_counted(scheme: Scheme, rows: [Row], labels: Map<Text, Text>, at: Int) -> Bool {
  label = label_at(rows, labels, at) else return true
  counter = scheme.counter_for(rows[at].kind)
  stem = label_at(rows, labels, counter.stem_in(scope_of(scheme, rows, at)))
  any number: Number {
    number.whole == ordinal(scheme, rows, at)
      and number.suffix.size == 0
      and label == counter.spelling(stem, number)
  }
}

// The first row in a series and scope is 1, the next is 2, and so on.
pub spec fn ordinal(scheme: Scheme, rows: [Row], at: Int) -> Int {
  decreases at

  if at <= 0 { return 1 }
  last = range_list(0, at).find_last_where(i => share_a_series(scheme, rows, i, at)) else return 1
  ordinal(scheme, rows, last) + 1
}

pub spec fn label_at(rows: [Row], labels: Map<Text, Text>, place: Int?) -> [u8]? {
  (try labels.get((try rows.get(try place)).id)).bytes
}

pub spec fn includes(all: Map<Text, Text>, part: Map<Text, Text>) -> Bool {
  every id, label in part { all.get(id) == label }
}

pub spec fn is_numbered(scheme: Scheme, row: Row) -> Bool {
  scheme.counter_of(row.kind) is not none
}

// The scope whose label is part of a row's, but isn't printed beside it.
pub spec fn unprinted_scope(scheme: Scheme, rows: [Row], at: Int) -> Int? {
  form = scheme.counter_for((try rows.get(at)).kind).form
  if form == :bracketed { scope_of(scheme, rows, at) } else { none }
}

// Whether two rows have the same counter and the same scope.
pub spec fn share_a_series(scheme: Scheme, rows: [Row], i: Int, j: Int) -> Bool {
  rows.get(i) is some(first)
    and rows.get(j) is some(second)
    and is_numbered(scheme, first)
    and scheme.counter_of(first.kind) == scheme.counter_of(second.kind)
    and scope_of(scheme, rows, i) == scope_of(scheme, rows, j)
}

pub spec fn scope_of(scheme: Scheme, rows: [Row], at: Int) -> Int? {
  nearest_restart(scheme.counter_for((try rows.get(at)).kind), rows, parent_of(rows, at))
}

pub spec fn parent_of(rows: [Row], at: Int) -> Int? {
  claim if result is some(outer) { 0 <= outer < at < rows.size }

  row = try rows.get(at)
  rows[..at].find_last_where(earlier => earlier.depth < row.depth)
}

// The nearest numbered row at or around a place.
pub spec fn nearest_numbered(scheme: Scheme, rows: [Row], place: Int?) -> Int? {
  decreases (place else -1) + 1

  at = try place
  row = try rows.get(at)
  if is_numbered(scheme, row) { return at }
  nearest_numbered(scheme, rows, parent_of(rows, at))
}

// The nearest row at or around a place in which a counter starts again.
pub spec fn nearest_restart(counter: Counter, rows: [Row], place: Int?) -> Int? {
  decreases (place else -1) + 1
  claim if result is some(outer) { 0 <= outer < rows.size }

  at = try place
  row = try rows.get(at)
  if counter.restarts_in.has(row.kind) { return at }
  nearest_restart(counter, rows, parent_of(rows, at))
}
