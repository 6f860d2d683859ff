// A document's tree, reduced to what numbering needs: its numbered nodes and their scopes.

import ./counter { Counter }
import ./scheme { Scheme }
import ./series { Series }

// One node of a document, in a list that's in reading order. Its parent is the nearest earlier row
// of smaller depth, so depths may skip, as headings do.
pub data Row { id: Text, kind: Text, depth: Int }

// A numbered node. Its parent is the nearest numbered node around it.
pub data Part { id: Text, kind: Text, parent: Size?, series: Series }

pub fn Part.counter(self, scheme: Scheme) -> read Counter {
  from scheme

  scheme.counters.get(@series.counter) else panic("a part's counter comes from its scheme")
}

// The part whose label this one extends, as 4(2)(b) extends 4(2).
pub fn Part.stem(self, scheme: Scheme) -> Size? {
  if @counter(scheme).form == :plain { none } else { @series.scope }
}

// A node is either a part, or lies in one, or in none.
pub type Place = part(Size) | inside(Size?)

pub type Outline { pub readonly parts: List<Part>, pub readonly places: Map<Text, Place> }
  claim every at, part in @parts {
    if part.series.scope is some(scope) { scope < at }
  }
  claim every id, place in @places {
    if place is :part(at) { at < @parts.size and @parts[at].id == id }
  }

pub type OutlineError = repeated_id(Text) | unknown_kind(id: Text, kind: Text)

OutlineError is Shown {
  fn text(self) -> Text {
    match self {
      :repeated_id(id) => "two nodes have the id \"{id}\""
      :unknown_kind(id, kind) => "\"{id}\" has the kind \"{kind}\", which the scheme doesn't list"
    }
  }
}

// What the nodes inside a row inherit from it: the nearest part, and each counter's scope.
type Context { part: Size?, scopes: List<Size?> }

pub fn Outline.new(scheme: Scheme, rows: [Row]) -> Outline fails OutlineError {
  var parts = List<Part>(), places = Map<Text, Place>(), open = List<(Int, Context)>()
  for row in rows {
    invariant every entry in open { entry.1.is_before(parts.size) }

    if places.has(row.id) { fail :repeated_id(row.id) }
    if not scheme.knows(row.kind) { fail :unknown_kind(row.id, row.kind) }

    while open.last() is some((depth, _)) and depth >= row.depth { _ = open.pop() }
    var context = open.last()?.1 else Context { part: none, scopes: scheme.counters.map(_ => none) }

    if scheme.counter_of(row.kind) is some(counter) {
      at = parts.size
      series = Series { counter, scope: context.scopes[counter] }
      parts.push(Part { id: row.id, kind: row.kind, parent: context.part, series })
      places[row.id] = :part(at)
      context.enter(scheme, row.kind, at)
    } else {
      places[row.id] = :inside(context.part)
    }

    open.push((row.depth, context))
  }

  Outline { parts, places }
}

fn Context.enter(edit self, scheme: Scheme, kind: Str, part: Size) {
  claim if (old self).is_before(part) { @is_before(part + 1) }

  @part = part
  for at, counter in scheme.counters {
    if counter.restarts_in.has(kind) { @scopes[at] = part }
  }
}

spec fn Context.is_before(self, end: Int) -> Bool {
  every scope in @scopes {
    if scope is some(at) { at < end }
  }
}

// Returns none if there's no such node, or it isn't numbered.
pub fn Outline.find(self, id: Str) -> Size? {
  claim if result is some(at) { at < @parts.size and @parts[at].id == id }

  if @places.get(id) is some(:part(at)) { at } else { none }
}
