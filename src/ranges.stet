// Gathers parts into ranges, and turns ranges back into the parts that they cover.

part of references

// The parts of one kind, series and scope, from one to another. A lone part is both ends.
data Span { first: Size, last: Size }

const shortest_range = 3

// Returns the items of a list of these parts, which are in reading order.
fn References.spans(self, targets: [Size], here: Size?) -> List<Span> {
  wanted = Set.of(targets)
  var spans = List<Span>(), done = Set<Size>()
  for first in targets {
    if done.has(first) { continue }

    // "this clause" has no label for "to" to follow.
    is_this = @enclosing(@part(first).kind, here) == first
    run = if is_this { [first].list() } else { @run_from(first, wanted) }
    count = if run.size >= shortest_range { run.size } else { 1 }
    spans.push(Span { first, last: run[count - 1] })
    done.extend(run[..count])
  }

  spans
}

// Returns a part and those after it in its series and scope, while they're wanted and of its kind.
fn References.run_from(self, first: Size, wanted: Set<Size>) -> List<Size> {
  var run: List<Size> = [first], last = first
  while @successors[last] is some(next)
      and wanted.has(next)
      and @part(next).kind == @part(first).kind {
    run.push(next)
    last = next
  }

  run
}

// Returns the parts that any of the spans covers, in reading order.
fn References.covered(self, spans: [Span]) -> List<Size> {
  var found = Set<Size>()

  // Those that end last go first, so a span that meets a part which is found has nothing to add.
  for span in spans.sorted_by(span => -span.last) {
    var place: Size? = span.first
    while place is some(at) and at <= span.last {
      if @part(at).kind == @part(span.first).kind {
        if found.has(at) { break }
        found.add(at)
      }

      place = @successors[at]
    }
  }

  found.keys().sorted()
}

// Returns, for each part, the next one in its series and scope.
fn successors_of(parts: [Part]) -> List<Size?> {
  var successors = List<Size?>.filled(parts.size, none), nearest = Map<Series, Size>()
  for at, part in reverse parts {
    successors[at] = nearest.get(part.series)
    nearest[part.series] = at
  }

  successors
}
