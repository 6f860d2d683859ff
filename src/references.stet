// Finds what a reference means from where it stands.
//
// Every part has a home, which is the scope where its short label makes sense: clause 4 for 4(b),
// Schedule 1 for a clause in it, and the document for section 2.3, whose label already names its
// chapter. A reference that doesn't say where to look is read in the nearest node around it that's
// home to any part of that counter. It's never tried further out, so "clause 7" in a Schedule of
// three clauses is an error, and not the seventh clause of the contract.
//
// Here, a `Size?` that stands for a place is the position of a part, or none for the document.

import ./labels { Labeled }
import ./outline { Part }
import ./wording { connective }

part citing

pub type References {
  pub readonly labeled: Labeled,

  // For each part, the scope of the first number in its label.
  bases: List<Size?>,

  // The parts by their home and short label, and each home with the counters that it's home to.
  by_name: Map<(Size?, Text), List<Size>>,
  homes: Set<(Size?, Size)>,
}

pub type ReferenceError = unknown_id(Text) | unnumbered(Text) | no_match(Text) | ambiguous(Text)

ReferenceError is Shown {
  fn text(self) -> Text {
    match self {
      :unknown_id(id) => "no node has the id \"{id}\""
      :unnumbered(id) => "\"{id}\" can't be cited, since its kind has no counter"
      :no_match(reference) => "\"{reference}\" doesn't refer to anything from where it stands"
      :ambiguous(reference) => "\"{reference}\" could refer to more than one node"
    }
  }
}

// Where a phrase is looked up: around the place where it stands, or in the one that follows "of".
type Search = around(Size?) | within(Size?)

pub fn References.new(take labeled: Labeled) -> References {
  claim identical(result.labeled, old labeled)

  var index = References { labeled, bases: [], by_name: Map(), homes: Set() }
  for at in 0..index.labeled.outline.parts.size { index.add(at) }
  index
}

fn References.add(edit self, at: Size) {
  series = @part(at).series
  @bases.push(
    if @part(at).stem(@labeled.scheme) is some(stem) { @bases[stem] } else { series.scope }
  )

  home = @home(at)
  @by_name.get_or_insert((home, @labeled.short_label(at)), []).push(at)
  @homes.add((home, series.counter))
}

fn References.part(self, at: Size) -> read Part { @labeled.outline.parts[at] }

fn References.is_bracketed(self, at: Size) -> Bool {
  @part(at).counter(@labeled.scheme).form == :bracketed
}

fn References.home(self, at: Size) -> Size? {
  if @is_bracketed(at) { @part(at).series.scope } else { @bases[at] }
}

// Returns the id of the node that a reference means in the node `from`.
pub fn References.resolve(self, reference: Str, from: Str?) -> Text fails ReferenceError {
  here = @standpoint(from)
  in_document = reference.strip_suffix(connective + @labeled.scheme.document)
  var chain = in_document else reference
  var search: Search = if in_document is none { :around(here) } else { :within(none) }

  loop {
    decreases chain.size

    (front, phrase) = wording.cut_last_phrase(chain)
    found = @read(phrase, search)
    if found.size > 1 { fail :ambiguous(reference) }
    [at] = found else fail :no_match(reference)
    chain = front else return @part(at).id
    search = :within(at)
  }
}

// A reference in an unnumbered node reads as it would in the part around that node.
fn References.standpoint(self, from: Str?) -> Size? fails ReferenceError {
  id = try from
  match @labeled.outline.places.get(id) {
    some(:part(at)) => at
    some(:inside(part)) => part
    none => fail :unknown_id(id)
  }
}

// Returns every part that one phrase could mean.
fn References.read(self, phrase: Str, search: Search) -> List<Size> {
  match wording.read_phrase(phrase) {
    some(:this(kind)) => if search is :around(here) and @enclosing(kind, here) is some(at) {
      [at]
    } else {
      []
    }
    some(:labeled(kind, label)) => {
      labels = wording.short_labels(label)
      var found = @find(kind, labels[0], search)
      for bracketed in labels[1..] { found = found.flat_map(at => @named(at, bracketed).list()) }
      found
    }
    none => []
  }
}

// Returns the nearest part of a kind at or around a place.
fn References.enclosing(self, kind: Str, here: Size?) -> Size? {
  var at = try here
  while @part(at).kind != kind { at = try @part(at).parent }
  at
}

// Returns the parts of a kind that have a short label.
fn References.find(self, kind: Str, label: Str, search: Search) -> List<Size> {
  counter = @labeled.scheme.counter_of(kind) else return []
  if search is :within(some(scope)) {
    // "section 2.3 of chapter 2" names the section's own scope, and not its home.
    own = @named(@bases[scope], label)
      .filter(at => @part(at).kind == kind and @part(at).series.scope == scope)
    if not own.is_empty() { return own }
  }

  home = match search {
    :around(here) => @nearest_home(counter, here)
    :within(scope) => scope
  }

  @named(home, label).filter(at => @part(at).kind == kind)
}

fn References.nearest_home(self, counter: Size, here: Size?) -> Size? {
  var at = try here
  while not @homes.has((at, counter)) { at = try @part(at).parent }
  at
}

fn References.named(self, home: Size?, label: Str) -> [Size] {
  from self

  @by_name.get((home, label)) else []
}
