// A document's tree, reduced to what numbering needs: its numbered nodes and their scopes.

import ./counter { Counter }
import ./number { Number }
import ./rows {
  Row, are_sound, has_sound_label, is_document, label_at, nearest_numbered, nearest_restart,
  ordinal, parent_of, scope_of, share_a_series,
}
import ./scheme { Scheme }
import ./series { Series, counts_on }

part proofs/outline

// A numbered node. Its parent is the nearest numbered node around it.
pub data Part { id: Text, kind: Text, parent: Size?, series: Series, row: ProofOnly<Size> }

pub fn Part.counter(self, scheme: Scheme) -> read Counter {
  from scheme

  scheme.counters.get(@series.counter) else panic("a part's counter comes from its scheme")
}

// The part whose label this one extends, as 4(2)(b) extends 4(2).
pub fn Part.stem(self, scheme: Scheme) -> Size? {
  if @counter(scheme).form == :plain { none } else { @series.scope }
}

// Whether one place is another, or is around it. A place is a part, or none for the document.
pub spec fn encloses(parts: [Part], outer: Size?, inner: Size?) -> Bool {
  decreases (inner else -1) + 1
  claim if result { (outer else -1) <= (inner else -1) }

  if outer is none or outer == inner { return true }
  at = inner else return false
  parent = parts.get(at)?.parent else return false
  parent < at and encloses(parts, outer, parent)
}

// Whatever comes between a part and its parent is in that parent too.
spec fn are_nested(parts: [Part]) -> Bool {
  every j, later in parts {
    every i, earlier in parts {
      if later.parent is some(parent) and parent < i < j { (earlier.parent else -1) >= parent }
    }
  }
}

// A node is either a part, or lies in one, or in none.
pub type Place = part(Size) | inside(Size?)

pub type Outline { pub readonly parts: List<Part>, pub readonly places: Map<Text, Place> }
  claim every at, part in @parts {
    (part.series.scope else -1) < at and (part.parent else -1) < at
  }
  claim every part in @parts { encloses(@parts, part.series.scope, part.parent) }
  claim are_nested(@parts)
  claim every j, later in @parts {
    every i in 0..j { @parts[i].row < later.row }
  }
  claim every at, part in @parts { @places.get(part.id) == :part(at) }
  claim every id, place in @places {
    match place {
      :part(at) => at < @parts.size and @parts[at].id == id
      :inside(part) => (part else -1) < @parts.size
    }
  }

pub type OutlineError = repeated_id(Text) | unknown_kind(id: Text, kind: Text)

OutlineError is Shown {
  fn text(self) -> Text {
    match self {
      :repeated_id(id) => "two nodes have the id \"{id}\""
      :unknown_kind(id, kind) => "\"{id}\" has the kind \"{kind}\", which the scheme doesn't list"
    }
  }
}

// What the nodes inside a row inherit from it: the nearest part, and each counter's scope.
type Context { part: Size?, scopes: List<Size?> }

pub fn Outline.new(scheme: Scheme, rows: [Row]) -> Outline fails OutlineError {
  claim never panics
  claim terminates
  claim succeeds == is_document(scheme, rows)
  claim if succeeds { result.describes(scheme, rows) }

  // The open rows are the latest one and those around it, outermost first.
  var parts = List<Part>(), places = Map<Text, Place>(), open = List<(Size, Context)>()
  for at, row in rows {
    invariant every part in parts { part.row < at and is_right(scheme, rows, parts, part) }
    invariant every i in 0..at { is_placed(scheme, rows, parts, places, i) }
    invariant every id, _ in places {
      any i in 0..at { rows[i].id == id }
    }

    invariant every id, place in places {
      match place {
        :part(i) => i < parts.size and parts[i].id == id
        :inside(part) => (part else -1) < parts.size
      }
    }

    invariant (open.last()?.0 else -1) == at - 1
    invariant every k, entry in open {
      entry.0 < at
        and parent_of(rows, entry.0) == open.get(k - 1)?.0
        and entry.1.is_inside(scheme, rows, parts, entry.0)
    }

    if places.has(row.id) { fail :repeated_id(row.id) }
    if not scheme.knows(row.kind) { fail :unknown_kind(row.id, row.kind) }

    while open.last() is some((outer, _)) and rows[outer].depth >= row.depth {
      invariant every i in (open.last()?.0 else -1) + 1..at { rows[i].depth >= row.depth }
      invariant every k, entry in open {
        entry.0 < at
          and parent_of(rows, entry.0) == open.get(k - 1)?.0
          and entry.1.is_inside(scheme, rows, parts, entry.0)
      }

      _ = open.pop()
    }

    prove parent_of(rows, at) == open.last()?.0
    var context = open.last()?.1 else Context { part: none, scopes: scheme.counters.map(_ => none) }
    prove context.is_inside(scheme, rows, parts, parent_of(rows, at))

    if scheme.counter_of(row.kind) is some(counter) {
      series = Series { counter, scope: context.scopes[counter] }
      part = Part { id: row.id, kind: row.kind, parent: context.part, series, row: proof_only(at) }
      places[row.id] = :part(parts.size)
      context.enter(scheme, row.kind, parts.size)
      parts.push(part)
    } else {
      places[row.id] = :inside(context.part)
    }

    prove context.is_inside(scheme, rows, parts, at)
    open.push((at, context))
  }

  prove every part in parts { encloses(parts, part.series.scope, part.parent) } by {
    scope_encloses(
      scheme,
      rows,
      parts,
      part.series.counter,
      parent_of(rows, part.row),
      part.series.scope,
      part.parent,
    )
  }

  proof rows_give_nested_parts(scheme, rows, parts)
  Outline { parts, places }
}

fn Context.enter(edit self, scheme: Scheme, kind: Str, part: Size) {
  require @scopes.size == scheme.counters.size

  claim never panics
  claim @part == part and @scopes.size == old @scopes.size
  claim every at, counter in scheme.counters {
    @scopes.get(at)
      == if counter.restarts_in.has(kind) { some(some(part)) } else { (old @scopes).get(at) }
  }

  @part = part
  for at, counter in scheme.counters {
    if counter.restarts_in.has(kind) { @scopes[at] = part }
  }
}

// Returns none if there's no such node, or it isn't numbered.
pub fn Outline.find(self, id: Str) -> Size? {
  claim if result is some(at) { at < @parts.size and @parts[at].id == id }
  claim every at, part in @parts {
    if part.id == id { result == at }
  }

  if @places.get(id) is some(:part(at)) { at } else { none }
}

// Whether each part's counter is the one that the scheme gives its kind.
pub fn Outline.follows(self, scheme: Scheme) -> Bool {
  @parts.all(part => {
    scheme.counter_of(part.kind) == part.series.counter
      and part.series.counter < scheme.counters.size
  })
}

// This is `are_sound`, said of parts and not of rows.
pub spec fn Outline.allows(self, scheme: Scheme, labels: Map<Text, Text>) -> Bool {
  (every id, _ in labels { @find(id) is not none })
    and every at in 0..@parts.size { @allows_at(scheme, labels, at) }
}

pub spec fn Outline.allows_at(self, scheme: Scheme, labels: Map<Text, Text>, at: Int) -> Bool {
  label = @label_in(labels, at) else return true
  counter = scheme.counter_for(@parts[at].kind)
  scope = counter.stem_in(@parts[at].series.scope)
  stem = @label_in(labels, scope)
  (stem is none) == (scope is none) and counter.could_write(stem, label) and every i in 0..at {
    if @parts[i].series == @parts[at].series and @label_in(labels, i) is some(earlier) {
      earlier != label and counter.is_lower(stem, earlier, label)
    }
  }
}

pub spec fn Outline.label_in(self, labels: Map<Text, Text>, place: Int?) -> [u8]? {
  (try labels.get((try @parts.get(try place)).id)).bytes
}

pub spec fn Outline.counts_on(self, numbers: [Number], at: Int) -> Bool {
  counts_on(@parts.map(part => part.series), numbers, at)
}

// Each numbered row has its part, each other row knows the part around it, and there's nothing
// else.
pub spec fn Outline.describes(self, scheme: Scheme, rows: [Row]) -> Bool {
  (every part in @parts { is_right(scheme, rows, @parts, part) })
    and (every at in 0..rows.size { is_placed(scheme, rows, @parts, @places, at) })
    and every id, _ in @places {
      any row in rows { row.id == id }
    }
}

// A part has the id, the kind, the parent, the counter and the scope that the rules give its row.
spec fn is_right(scheme: Scheme, rows: [Row], parts: [Part], part: Part) -> Bool {
  row = rows.get(part.row) else return false
  counter = scheme.counters.get(part.series.counter) else return false
  around = parent_of(rows, part.row)
  part.id == row.id
    and part.kind == row.kind
    and scheme.counter_of(row.kind) == part.series.counter
    and is_same_place(parts, part.parent, nearest_numbered(scheme, rows, around))
    and is_same_place(parts, part.series.scope, nearest_restart(counter, rows, around))
}

spec fn is_placed(
  scheme: Scheme,
  rows: [Row],
  parts: [Part],
  places: Map<Text, Place>,
  at: Int,
) -> Bool {
  row = rows.get(at) else return false
  match places.get(row.id) {
    some(:part(part)) => is_same_place(parts, part, at)
    some(:inside(part)) => scheme.counter_of(row.kind) is none
      and is_same_place(parts, part, nearest_numbered(scheme, rows, at))
    none => false
  }
}

spec fn Context.is_inside(self, scheme: Scheme, rows: [Row], parts: [Part], row: Int?) -> Bool {
  @scopes.size == scheme.counters.size
    and is_same_place(parts, @part, nearest_numbered(scheme, rows, row))
    and every at, counter in scheme.counters {
      is_same_place(parts, @scopes[at], nearest_restart(counter, rows, row))
    }
}

// Whether a part's position and a row's are of the same node, or are both the document.
spec fn is_same_place(parts: [Part], part: Size?, row: Int?) -> Bool {
  if part is some(at) { at < parts.size and row == parts[at].row } else { row is none }
}
