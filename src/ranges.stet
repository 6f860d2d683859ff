// Gathers parts into ranges, and turns ranges back into the parts that they cover.

part of references

// The parts of one kind, series and scope, from one to another. A lone part is both ends.
data Span { first: Size, last: Size }

spec fn covers(parts: [Part], span: Span, at: Int) -> Bool {
  0 <= span.first <= at <= span.last
    and at < parts.size
    and parts[at].series == parts[span.first].series
    and parts[at].kind == parts[span.first].kind
}

spec fn any_covers(parts: [Part], spans: [Span], at: Int) -> Bool {
  any span in spans { covers(parts, span, at) }
}

spec fn lies_inside(parts: [Part], span: Span, outer: Size) -> Bool {
  every at in 0..parts.size {
    if covers(parts, span, at) { at != outer and encloses(parts, outer, at) }
  }
}

spec fn are_parts(parts: [Part], spans: [Span]) -> Bool {
  every span in spans { span.first <= span.last < parts.size }
}

spec fn is_rising(positions: [Size]) -> Bool {
  every j, later in positions {
    every i in 0..j { positions[i] < later }
  }
}

const shortest_range = 3

// Returns the items of a list of these parts, which are in reading order.
fn References.spans(self, targets: [Size], here: Size?) -> List<Span> {
  require targets.all(at => at < @bases.size) and @has_place(here)

  claim are_parts(@labeled.outline.parts, result)

  // A range never takes in a part that wasn't asked for, and none that was is left out.
  claim every at: Size {
    any_covers(@labeled.outline.parts, result, at) == targets.has(at)
  }

  wanted = Set.of(targets)
  var spans = List<Span>(), done = Set<Size>()
  for seen, first in targets {
    invariant are_parts(@labeled.outline.parts, spans)
    invariant every at: Size {
      any_covers(@labeled.outline.parts, spans, at) == done.has(at)
    }

    invariant every at in done { wanted.has(at) }
    invariant every at in targets[..seen] { done.has(at) }

    if done.has(first) { continue }

    // "this clause" has no label for "to" to follow.
    is_this = @enclosing(@part(first).kind, here) == first
    run = if is_this { [first].list() } else { @run_from(first, wanted) }
    count = if run.size >= shortest_range { run.size } else { 1 }
    spans.push(Span { first, last: run[count - 1] })
    done.extend(run[..count])
  }

  spans
}

// Returns a part and those after it in its series and scope, while they're wanted and of its kind.
fn References.run_from(self, first: Size, wanted: Set<Size>) -> List<Size> {
  require first < @bases.size

  claim result.size > 0 and result[0] == first and is_rising(result)
  claim every at in result { at < @bases.size and (at == first or wanted.has(at)) }
  claim every at: Size {
    result.has(at)
      == covers(@labeled.outline.parts, Span { first, last: result[result.size - 1] }, at)
  }

  var run: List<Size> = [first], last = first
  while @successors[last] is some(next)
      and wanted.has(next)
      and @part(next).kind == @part(first).kind {
    decreases @bases.size - last
    invariant run.size > 0 and run[0] == first and run[run.size - 1] == last and is_rising(run)
    invariant every at: Size {
      run.has(at) == covers(@labeled.outline.parts, Span { first, last }, at)
    }

    prove every at in run {
      covers(@labeled.outline.parts, Span { first, last }, at) and at < next
    }

    run.push(next)
    last = next
  }

  run
}

// Returns the parts that any of the spans covers, in reading order.
fn References.covered(self, spans: [Span]) -> List<Size> {
  proved require are_parts(@labeled.outline.parts, spans)

  claim is_rising(result)
  claim every at: Size {
    result.has(at) == any_covers(@labeled.outline.parts, spans, at)
  }

  spec parts = @labeled.outline.parts
  var found = Set<Size>()

  // Those that end last go first, so a span that meets a part which is found has nothing to add.
  sorted = spans.sorted_by(span => -span.last)
  for done, span in sorted {
    invariant every at: Size { found.has(at) == any_covers(parts, sorted[..done], at) }

    var place: Size? = span.first
    while place is some(at) and at <= span.last {
      decreases parts.size - (place else parts.size)
      invariant if place is some(next) {
        span.first <= next < parts.size and parts[next].series == parts[span.first].series
      }

      invariant every other: Size {
        found.has(other)
          == (any_covers(parts, sorted[..done], other)
            or (covers(parts, span, other) and other < (place else parts.size)))
      }

      if @part(at).kind == @part(span.first).kind {
        if found.has(at) { break }
        found.add(at)
      }

      place = @successors[at]
    }
  }

  in_order(found)
}

fn in_order(positions: Set<Size>) -> List<Size> {
  claim is_rising(result)
  claim every at: Size { result.has(at) == positions.has(at) }

  positions.keys().sorted()
}

// Returns, for each part, the next one in its series and scope.
fn successors_of(parts: [Part]) -> List<Size?> {
  claim result.size == parts.size
  claim every at, next in result { is_next(parts, next, parts[at].series, at + 1) }

  var successors = List<Size?>.filled(parts.size, none), nearest = Map<Series, Size>()
  for at, part in reverse parts {
    invariant every series: Series { is_next(parts, nearest.get(series), series, at) }
    invariant every i in at..parts.size { is_next(parts, successors[i], parts[i].series, i + 1) }

    successors[at] = nearest.get(part.series)
    nearest[part.series] = at
  }

  successors
}

// Whether `found` is the first part of a series from `start` on, or none if there isn't one.
spec fn is_next(parts: [Part], found: Size?, series: Series, start: Int) -> Bool {
  (if found is some(at) { start <= at < parts.size and parts[at].series == series })
    and every i, part in parts {
      if start <= i < (found else parts.size) { part.series != series }
    }
}

// Returns, for each part, the last one inside it, or itself if it holds none.
fn ends_of(outline: Outline) -> List<Size> {
  claim result.size == outline.parts.size
  claim every at, end in result { encloses(outline.parts, at, end) }

  var ends = List<Size>.filled_by(outline.parts.size, at => at)
  for at, part in reverse outline.parts {
    invariant every i, end in ends { encloses(outline.parts, i, end) }

    parent = part.parent else continue
    proof enclosing_is_transitive(outline.parts, parent, at, ends[at])
    ends[parent] = max(ends[parent], ends[at])
  }

  ends
}
