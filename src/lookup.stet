// Looks up the parts that one phrase's kind and label could mean.
//
// A phrase that doesn't say where to look is read in the nearest node around it that's home to any
// part of that counter. It's never tried further out, so "clause 7" in a Schedule of three clauses
// is an error, and not the seventh clause of the contract.
//
// "of" may name any part around the one that's meant, as far out as its home. So "clause 3 of
// Part II" is read even where clauses run on through Parts.

part of references

// Where a phrase is looked up: around the place where it stands, or in the one that follows "of".
type Search = around(Size?) | within(Size?)

fn Search.place(self) -> Size? {
  match self {
    :around(place) | :within(place) => place
  }
}

// Returns the parts that a label such as 4(2)(b) leads to, if its 4 is of this kind.
fn References.follow(self, kind: Str, label: Str, search: Search) -> List<Size> {
  require @has_place(search.place())

  claim has_no_repeats(result)
  claim every at: Size {
    result.has(at) == leads_to(@labeled, kind.bytes, pieces_of(label.bytes), search, at)
  }

  labels = grammar.short_labels(label)
  var found = @find(kind, labels[0], search)
  for next in 1..labels.size {
    // What's found is what the labels so far lead to.
    invariant every at: Size {
      found.has(at) == leads_to(@labeled, kind.bytes, pieces_of(label.bytes)[..next], search, at)
    }

    found = @named_in_any(found, labels[next])
  }

  found
}

fn References.named_in_any(self, homes: [Size], label: Str) -> List<Size> {
  claim if has_no_repeats(homes) { has_no_repeats(result) }
  claim every at: Size {
    result.has(at)
      == (home_of(@labeled, at) is some(home)
        and homes.has(home)
        and is_named(@labeled, home, label.bytes, at))
  }

  var found = List<Size>()
  for done, next in homes {
    invariant every at: Size {
      found.has(at)
        == (home_of(@labeled, at) is some(home)
          and homes[..done].has(home)
          and is_named(@labeled, home, label.bytes, at))
    }

    found.extend(@named(next, label))
  }

  found
}

// Returns the nearest part of a kind at or around a place.
fn References.enclosing(self, kind: Str, here: Size?) -> Size? {
  claim result == nearest_of_kind(@labeled, kind.bytes, here)

  var at = try here
  while @part(at).kind != kind {
    decreases at
    invariant nearest_of_kind(@labeled, kind.bytes, at)
      == nearest_of_kind(@labeled, kind.bytes, here)

    at = try @part(at).parent
  }

  at
}

// Returns the parts of a kind that have a short label.
fn References.find(self, kind: Str, label: Str, search: Search) -> List<Size> {
  require @has_place(search.place())

  claim has_no_repeats(result)
  claim every at: Size {
    result.has(at) == is_found(@labeled, kind.bytes, label.bytes, search, at)
  }

  counter = @labeled.scheme.counter_of(kind) else return []
  if search is :within(some(scope)) {
    // "section 2.3 of chapter 2" names the section's own scope, and not its home.
    own = @named_in_scope(kind, label, scope)
    if not own.is_empty() {
      prove own.has(own[0])
      prove every at in 0..@bases.size {
        if is_called(@labeled, kind.bytes, label.bytes, at) {
          form_of(@labeled, at) == form_of(@labeled, own[0])
        }
      }

      return own
    }
  }

  home = match search {
    :around(here) => @nearest_home(counter, here)
    :within(scope) => scope
  }

  at_home = @named_at_home(kind, label, home)
  prove if not at_home.is_empty() { at_home.has(at_home[0]) }
  if at_home.is_empty() and search is :within(some(outer)) {
    return @named_inside(kind, label, outer)
  }

  at_home
}

// Returns the dotted or dashed parts of a kind that have a label, and whose scope is this part.
fn References.named_in_scope(self, kind: Str, label: Str, scope: Size) -> List<Size> {
  require scope < @bases.size

  claim has_no_repeats(result)
  claim every at: Size {
    result.has(at)
      == (is_called(@labeled, kind.bytes, label.bytes, at)
        and @labeled.outline.parts[at].series.scope == scope
        and home_of(@labeled, at) != scope)
  }

  @named_at_home(kind, label, @bases[scope]).filter(at => @part(at).series.scope == scope)
}

fn References.named_at_home(self, kind: Str, label: Str, home: Size?) -> List<Size> {
  claim has_no_repeats(result)
  claim every at: Size {
    result.has(at)
      == (is_called(@labeled, kind.bytes, label.bytes, at) and home_of(@labeled, at) == home)
  }

  @named(home, label).filter(at => @part(at).kind == kind)
}

// Returns the parts of a kind that have a short label, and that may be said to be "of" a part.
fn References.named_inside(self, kind: Str, label: Str, outer: Size) -> List<Size> {
  require outer < @bases.size

  claim has_no_repeats(result)
  claim every at: Size {
    result.has(at)
      == (is_called(@labeled, kind.bytes, label.bytes, at) and may_follow_of(@labeled, outer, at))
  }

  @named_around(kind, label, outer).filter(at => @surroundings(at).has(outer))
}

// Returns the parts of a kind that have a short label, and whose home is at or around a part.
fn References.named_around(self, kind: Str, label: Str, inner: Size) -> List<Size> {
  require inner < @bases.size

  claim has_no_repeats(result)
  claim every at: Size {
    result.has(at)
      == (is_called(@labeled, kind.bytes, label.bytes, at)
        and encloses(@labeled.outline.parts, home_of(@labeled, at), inner))
  }

  counter = @labeled.scheme.counter_of(kind) else return []
  var found = List<Size>(), place: Size? = inner
  loop {
    decreases (place else -1) + 1
    invariant (place else -1) < @bases.size and has_no_repeats(found)
    invariant every at in found { (home_of(@labeled, at) else -1) > (place else -1) }
    invariant every at: Size {
      (is_called(@labeled, kind.bytes, label.bytes, at)
          and encloses(@labeled.outline.parts, home_of(@labeled, at), inner))
        == (found.has(at)
          or (is_called(@labeled, kind.bytes, label.bytes, at)
            and encloses(@labeled.outline.parts, home_of(@labeled, at), place)))
    }

    home = @nearest_home(counter, place)
    proof no_home_is_skipped(@labeled, counter, place)
    found.extend(@named_at_home(kind, label, home))
    place = @part(home else return found).parent
  }
}

// Returns the parts that may follow "of" after this one, from its parent out to its home.
fn References.surroundings(self, at: Size) -> List<Size> {
  require at < @bases.size

  claim every outer: Size { result.has(outer) == may_follow_of(@labeled, outer, at) }

  home = @home(at)
  proof home_encloses(@labeled, at)
  var found = List<Size>(), place = @part(at).parent
  while place is some(outer) {
    decreases (place else -1) + 1
    invariant (place else -1) < at and encloses(@labeled.outline.parts, home, place)
    invariant every other: Size {
      may_follow_of(@labeled, other, at)
        == (found.has(other)
          or (encloses(@labeled.outline.parts, other, place)
            and encloses(@labeled.outline.parts, home, other)))
    }

    found.push(outer)
    if outer == home { break }
    place = @part(outer).parent
  }

  found
}

fn References.nearest_home(self, counter: Size, here: Size?) -> Size? {
  require @has_place(here)

  claim result == nearest_home_of(@labeled, counter, here)

  var at = try here
  while not @homes.has((at, counter)) {
    decreases at
    invariant at < @bases.size
    invariant nearest_home_of(@labeled, counter, at) == nearest_home_of(@labeled, counter, here)

    at = try @part(at).parent
  }

  at
}
