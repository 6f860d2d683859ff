// A document as a list of rows, and what its depths and kinds say about parents and scopes.
//
// The spec functions here are the rules that the proofs hold the code to. In them, an `Int?` is the
// position of a row, or none for the document.

import ./counter { Counter }
import ./scheme { Scheme }

// One node of a document, in a list that's in reading order. Its parent is the nearest earlier row
// of smaller depth, so depths may skip, as headings do.
pub data Row { id: Text, kind: Text, depth: Int }

// Every kind is in the scheme, and no id is used twice.
pub spec fn is_document(scheme: Scheme, rows: [Row]) -> Bool {
  every j, row in rows {
    scheme.knows(row.kind) and every i in 0..j { rows[i].id != row.id }
  }
}

pub spec fn parent_of(rows: [Row], at: Int) -> Int? {
  claim if result is some(outer) { 0 <= outer < at < rows.size }

  row = try rows.get(at)
  rows[..at].find_last_where(earlier => earlier.depth < row.depth)
}

// The nearest numbered row at or around a place.
pub spec fn nearest_numbered(scheme: Scheme, rows: [Row], place: Int?) -> Int? {
  decreases (place else -1) + 1

  at = try place
  row = try rows.get(at)
  if scheme.counter_of(row.kind) is not none { return at }
  nearest_numbered(scheme, rows, parent_of(rows, at))
}

// The nearest row at or around a place in which a counter starts again.
pub spec fn nearest_restart(counter: Counter, rows: [Row], place: Int?) -> Int? {
  decreases (place else -1) + 1

  at = try place
  row = try rows.get(at)
  if counter.restarts_in.has(row.kind) { return at }
  nearest_restart(counter, rows, parent_of(rows, at))
}
