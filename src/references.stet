// Finds what a reference means from where it stands.
//
// Every part has a home, which is the scope where its short label makes sense: clause 4 for 4(b),
// Schedule 1 for a clause in it, and the document for section 2.3, whose label already names its
// chapter. A reference that doesn't say where to look is read in the nearest node around it that's
// home to any part of that counter. It's never tried further out, so "clause 7" in a Schedule of
// three clauses is an error, and not the seventh clause of the contract.
//
// "of" may name any part around the one that's meant, as far out as its home. So "clause 3 of
// Part II" is read even where clauses run on through Parts.
//
// Here, a `Size?` that stands for a place is the position of a part, or none for the document.

import ./capital
import ./counter { Form }
import ./grammar {
  chained, connective, first_kind_in, first_kind_of, is_one_phrase, last_connective, last_kind,
  pieces_of,
}
import ./labels { Labeled, stem_label }
import ./list_grammar { Conjunction, Group, Item, Stretch, begins_with_name }
import ./outline { Outline, Part, encloses, encloses_all_between, enclosing_is_transitive }
import ./scheme { Scheme }
import ./series { Series }
import ./style

part citing, spec/meaning, spec/wording, ranges, list_citing, list_reading, sentences
part proofs/citing, proofs/homes, proofs/sentences

pub type References {
  pub readonly labeled: Labeled,

  // For each part, the scope of the first number in its label.
  bases: List<Size?>,

  // The parts by their home and short label, and each home with the counters that it's home to.
  by_name: Map<(Size?, Text), List<Size>>,
  homes: Set<(Size?, Size)>,

  // For each part, the next one in its series and scope.
  successors: List<Size?>,

  // For each part, the last one inside it, or itself if it holds none.
  ends: List<Size>,
}
  claim @bases.size == @labeled.labels.size
    and every at, base in @bases { base == base_of(@labeled, at) }
  claim lists_names(@labeled, @by_name, @bases.size)
  claim every home: Size? {
    every counter: Size {
      @homes.has((home, counter)) == is_home(@labeled, home, counter)
    }
  }
  claim @successors.size == @bases.size and every at, next in @successors {
    is_next(@labeled.outline.parts, next, @labeled.outline.parts[at].series, at + 1)
  }
  claim @ends.size == @bases.size
    and every at, end in @ends { encloses(@labeled.outline.parts, at, end) }

pub type ReferenceError = unknown_id(Text) | unnumbered(Text) | no_match(Text) | ambiguous(Text)

ReferenceError is Shown {
  fn text(self) -> Text {
    match self {
      :unknown_id(id) => "no node has the id \"{id}\""
      :unnumbered(id) => "\"{id}\" can't be cited, since its kind has no counter"
      :no_match(reference) => "\"{reference}\" doesn't refer to anything from where it stands"
      :ambiguous(reference) => "\"{reference}\" could refer to more than one node"
    }
  }
}

// Where a phrase is looked up: around the place where it stands, or in the one that follows "of".
type Search = around(Size?) | within(Size?)

pub fn References.new(take labeled: Labeled) -> References {
  claim never panics
  claim terminates
  claim identical(result.labeled, old labeled)

  var bases = List<Size?>()
  var by_name = Map<(Size?, Text), List<Size>>()
  var homes = Set<(Size?, Size)>()
  for at, part in labeled.outline.parts {
    invariant bases.size == at and every i, base in bases { base == base_of(labeled, i) }
    invariant lists_names(labeled, by_name, at)
    invariant every i in 0..at {
      homes.has((home_of(labeled, i), labeled.outline.parts[i].series.counter))
    }

    invariant every entry in homes { is_home(labeled, entry.0, entry.1) }

    bases.push(
      if part.stem(labeled.scheme) is some(stem) { bases[stem] } else { part.series.scope }
    )
    home = home_in(labeled, bases, at)
    by_name.get_or_insert((home, labeled.short_label(at)), []).push(at)
    homes.add((home, part.series.counter))
  }

  successors = successors_of(labeled.outline.parts)
  ends = ends_of(labeled.outline)
  References { labeled, bases, by_name, homes, successors, ends }
}

// Whether each of the first parts is listed once, under its home and short label alone.
spec fn lists_names(labeled: Labeled, by_name: Map<(Size?, Text), List<Size>>, count: Int) -> Bool {
  (every name, found in by_name {
    has_no_repeats(found)
      and every at in found { at < count and is_named(labeled, name.0, name.1.bytes, at) }
  })
    and every at in 0..count {
      every name: (Size?, Text) {
        if is_named(labeled, name.0, name.1.bytes, at) {
          by_name.get(name) is some(found) and found.has(at)
        }
      }
    }
}

fn home_in(labeled: Labeled, bases: [Size?], at: Size) -> Size? {
  part = labeled.outline.parts[at]
  if part.counter(labeled.scheme).form == :bracketed { part.series.scope } else { bases[at] }
}

fn References.part(self, at: Size) -> read Part { @labeled.outline.parts[at] }

fn References.is_bracketed(self, at: Size) -> Bool {
  @part(at).counter(@labeled.scheme).form == :bracketed
}

fn References.home(self, at: Size) -> Size? {
  claim result == home_of(@labeled, at)

  home_in(@labeled, @bases, at)
}

// Returns the id of the node that a reference means in the node `from`.
pub fn References.resolve(self, reference: Str, from: Str?) -> Text fails ReferenceError {
  claim if not is_place(@labeled, from) {
    fails :unknown_id(_)
  } else {
    match @meaning_in_sentence(reference, part_at(@labeled, from)) {
      :one(at) => succeeds and @labeled.outline.find(result) == at
      :nothing => fails :no_match(_)
      :several => fails :ambiguous(_)
    }
  }

  @part(@locate_in_sentence(reference, @standpoint(from))).id
}

// Returns the part that a reference means at a place, just as it's written.
fn References.locate(self, reference: Str, here: Size?) -> Size fails ReferenceError {
  require @has(:around(here))

  claim match meaning_of(@labeled, reference.bytes, here) {
    :one(at) => succeeds and result == at and at < @bases.size
    :nothing => fails :no_match(_)
    :several => fails :ambiguous(_)
  }

  in_document = reference.strip_suffix(connective + @labeled.scheme.document)
  var chain = in_document else reference
  var search: Search = if in_document is none { :around(here) } else { :within(none) }

  loop {
    decreases chain.size
    invariant chain_meaning(@labeled, chain.bytes, search)
      == meaning_of(@labeled, reference.bytes, here)

    (front, phrase) = grammar.cut_last_phrase(chain)
    found = @read(phrase, search)
    prove match phrase_meaning(@labeled, phrase.bytes, search) {
      :one(at) => found == [at]
      :nothing => found.size == 0
      :several => found.size > 1
    } by {
      prove if found.size > 0 { found.has(found[0]) }
      prove if found.size > 1 { found.has(found[1]) and found[0] != found[1] }
    }

    if found.size > 1 { fail :ambiguous(reference) }
    [at] = found else fail :no_match(reference)
    chain = front else return at
    search = :within(at)
  }
}

// A reference in an unnumbered node reads as it would in the part around that node.
fn References.standpoint(self, from: Str?) -> Size? fails ReferenceError {
  claim if is_place(@labeled, from) {
    succeeds and result == part_at(@labeled, from)
  } else {
    fails :unknown_id(_)
  }

  id = try from
  match @labeled.outline.places.get(id) {
    some(:part(at)) => at
    some(:inside(part)) => part
    none => fail :unknown_id(id)
  }
}

// Returns every part that one phrase could mean.
fn References.read(self, phrase: Str, search: Search) -> List<Size> {
  require @has(search)

  claim has_no_repeats(result)
  claim every at: Size {
    result.has(at) == could_mean(@labeled, phrase.bytes, search, at)
  }

  match grammar.read_phrase(phrase) {
    some(:this(kind)) => if search is :around(here) and @enclosing(kind, here) is some(at) {
      [at]
    } else {
      []
    }
    some(:labeled(kind, label)) => @follow(kind, label, search)
    none => []
  }
}

// Returns the parts that a label such as 4(2)(b) leads to, if its 4 is of this kind.
fn References.follow(self, kind: Str, label: Str, search: Search) -> List<Size> {
  require @has(search)

  claim has_no_repeats(result)
  claim every at: Size {
    result.has(at) == leads_to(@labeled, kind.bytes, pieces_of(label.bytes), search, at)
  }

  labels = grammar.short_labels(label)
  var found = @find(kind, labels[0], search)
  for next in 1..labels.size {
    // What's found is what the labels so far lead to.
    invariant every at: Size {
      found.has(at) == leads_to(@labeled, kind.bytes, pieces_of(label.bytes)[..next], search, at)
    }

    found = @named_in_any(found, labels[next])
  }

  found
}

fn References.named_in_any(self, homes: [Size], label: Str) -> List<Size> {
  claim if has_no_repeats(homes) { has_no_repeats(result) }
  claim every at: Size {
    result.has(at)
      == (home_of(@labeled, at) is some(home)
        and homes.has(home)
        and is_named(@labeled, home, label.bytes, at))
  }

  var found = List<Size>()
  for done, next in homes {
    invariant every at: Size {
      found.has(at)
        == (home_of(@labeled, at) is some(home)
          and homes[..done].has(home)
          and is_named(@labeled, home, label.bytes, at))
    }

    found.extend(@named(next, label))
  }

  found
}

// Returns the nearest part of a kind at or around a place.
fn References.enclosing(self, kind: Str, here: Size?) -> Size? {
  claim result == nearest_of_kind(@labeled, kind.bytes, here)

  var at = try here
  while @part(at).kind != kind {
    decreases at
    invariant nearest_of_kind(@labeled, kind.bytes, at)
      == nearest_of_kind(@labeled, kind.bytes, here)

    at = try @part(at).parent
  }

  at
}

// Returns the parts of a kind that have a short label.
fn References.find(self, kind: Str, label: Str, search: Search) -> List<Size> {
  require @has(search)

  claim has_no_repeats(result)
  claim every at: Size {
    result.has(at) == is_found(@labeled, kind.bytes, label.bytes, search, at)
  }

  counter = @labeled.scheme.counter_of(kind) else return []
  if search is :within(some(scope)) {
    // "section 2.3 of chapter 2" names the section's own scope, and not its home.
    own = @named_in_scope(kind, label, scope)
    if not own.is_empty() {
      prove own.has(own[0])
      prove every at in 0..@bases.size {
        if is_called(@labeled, kind.bytes, label.bytes, at) {
          form_of(@labeled, at) == form_of(@labeled, own[0])
        }
      }

      return own
    }
  }

  home = match search {
    :around(here) => @nearest_home(counter, here)
    :within(scope) => scope
  }

  at_home = @named_at_home(kind, label, home)
  prove if not at_home.is_empty() { at_home.has(at_home[0]) }
  if at_home.is_empty() and search is :within(some(outer)) {
    return @named_inside(kind, label, outer)
  }

  at_home
}

// Returns the dotted or dashed parts of a kind that have a label, and whose scope is this part.
fn References.named_in_scope(self, kind: Str, label: Str, scope: Size) -> List<Size> {
  require scope < @bases.size

  claim has_no_repeats(result)
  claim every at: Size {
    result.has(at)
      == (is_called(@labeled, kind.bytes, label.bytes, at)
        and @labeled.outline.parts[at].series.scope == scope
        and home_of(@labeled, at) != scope)
  }

  @named_at_home(kind, label, @bases[scope]).filter(at => @part(at).series.scope == scope)
}

fn References.named_at_home(self, kind: Str, label: Str, home: Size?) -> List<Size> {
  claim has_no_repeats(result)
  claim every at: Size {
    result.has(at)
      == (is_called(@labeled, kind.bytes, label.bytes, at) and home_of(@labeled, at) == home)
  }

  @named(home, label).filter(at => @part(at).kind == kind)
}

// Returns the parts of a kind that have a short label, and that may be said to be "of" a part.
fn References.named_inside(self, kind: Str, label: Str, outer: Size) -> List<Size> {
  require outer < @bases.size

  claim has_no_repeats(result)
  claim every at: Size {
    result.has(at)
      == (is_called(@labeled, kind.bytes, label.bytes, at) and may_follow_of(@labeled, outer, at))
  }

  @named_around(kind, label, outer).filter(at => @surroundings(at).has(outer))
}

// Returns the parts of a kind that have a short label, and whose home is at or around a part.
fn References.named_around(self, kind: Str, label: Str, inner: Size) -> List<Size> {
  require inner < @bases.size

  claim has_no_repeats(result)
  claim every at: Size {
    result.has(at)
      == (is_called(@labeled, kind.bytes, label.bytes, at)
        and encloses(@labeled.outline.parts, home_of(@labeled, at), inner))
  }

  counter = @labeled.scheme.counter_of(kind) else return []
  var found = List<Size>(), place: Size? = inner
  loop {
    decreases (place else -1) + 1
    invariant (place else -1) < @bases.size and has_no_repeats(found)
    invariant every at in found { (home_of(@labeled, at) else -1) > (place else -1) }
    invariant every at: Size {
      (is_called(@labeled, kind.bytes, label.bytes, at)
          and encloses(@labeled.outline.parts, home_of(@labeled, at), inner))
        == (found.has(at)
          or (is_called(@labeled, kind.bytes, label.bytes, at)
            and encloses(@labeled.outline.parts, home_of(@labeled, at), place)))
    }

    home = @nearest_home(counter, place)
    proof no_home_is_skipped(@labeled, counter, place)
    found.extend(@named_at_home(kind, label, home))
    place = @part(home else return found).parent
  }
}

// Returns the parts that may follow "of" after this one, from its parent out to its home.
fn References.surroundings(self, at: Size) -> List<Size> {
  require at < @bases.size

  claim every outer: Size { result.has(outer) == may_follow_of(@labeled, outer, at) }

  home = @home(at)
  proof home_encloses(@labeled, at)
  var found = List<Size>(), place = @part(at).parent
  while place is some(outer) {
    decreases (place else -1) + 1
    invariant (place else -1) < at and encloses(@labeled.outline.parts, home, place)
    invariant every other: Size {
      may_follow_of(@labeled, other, at)
        == (found.has(other)
          or (encloses(@labeled.outline.parts, other, place)
            and encloses(@labeled.outline.parts, home, other)))
    }

    found.push(outer)
    if outer == home { break }
    place = @part(outer).parent
  }

  found
}

fn References.nearest_home(self, counter: Size, here: Size?) -> Size? {
  require @has(:around(here))

  claim result == nearest_home_of(@labeled, counter, here)

  var at = try here
  while not @homes.has((at, counter)) {
    decreases at
    invariant at < @bases.size
    invariant nearest_home_of(@labeled, counter, at) == nearest_home_of(@labeled, counter, here)

    at = try @part(at).parent
  }

  at
}

fn References.named(self, home: Size?, label: Str) -> [Size] {
  from self

  claim has_no_repeats(result)
  claim every at: Size { result.has(at) == is_named(@labeled, home, label.bytes, at) }

  @by_name.get((home, label)) else []
}

// Whether a search starts from one of this document's parts, or from the document.
fn References.has(self, search: Search) -> Bool {
  match search {
    :around(place) | :within(place) => (place else -1) < @bases.size
  }
}
