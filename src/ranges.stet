// Turns ranges into the parts that they cover.

part of references

// The parts of one kind, series and scope, from one to another. A lone part is both ends.
data Span { first: Size, last: Size }

// Returns the parts that any of the spans covers, in reading order.
fn References.covered(self, spans: [Span]) -> List<Size> {
  var found = Set<Size>()

  // Those that end last go first, so a span that meets a part which is found has nothing to add.
  for span in spans.sorted_by(span => -span.last) {
    var place: Size? = span.first
    while place is some(at) and at <= span.last {
      if @part(at).kind == @part(span.first).kind {
        if found.has(at) { break }
        found.add(at)
      }

      place = @successors[at]
    }
  }

  found.keys().sorted()
}

// Returns, for each part, the next one in its series and scope.
fn successors_of(parts: [Part]) -> List<Size?> {
  var successors = List<Size?>.filled(parts.size, none), nearest = Map<Series, Size>()
  for at, part in reverse parts {
    successors[at] = nearest.get(part.series)
    nearest[part.series] = at
  }

  successors
}
