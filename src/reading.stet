// Finds the part that a single reference means from where it stands, a phrase at a time.

part of references

// Returns the id of the node that a reference means in the node `from`.
pub fn References.resolve(self, reference: Str, from: Str?) -> Text fails ReferenceError {
  claim if not is_place(@labeled, from) {
    fails :unknown_id(_)
  } else {
    match @meaning_in_sentence(reference, part_at(@labeled, from)) {
      :one(at) => succeeds and @labeled.outline.find(result) == at
      :nothing => fails :no_match(_)
      :several => fails :ambiguous(_)
    }
  }

  @part(@locate_in_sentence(reference, @standpoint(from))).id
}

// Returns the part that a reference means at a place, just as it's written.
fn References.locate(self, reference: Str, here: Size?) -> Size fails ReferenceError {
  require @has_place(here)

  claim match meaning_of(@labeled, reference.bytes, here) {
    :one(at) => succeeds and result == at and at < @bases.size
    :nothing => fails :no_match(_)
    :several => fails :ambiguous(_)
  }

  in_document = reference.strip_suffix(connective + @labeled.scheme.document)
  var chain = in_document else reference
  var search: Search = if in_document is none { :around(here) } else { :within(none) }

  loop {
    decreases chain.size
    invariant chain_meaning(@labeled, chain.bytes, search)
      == meaning_of(@labeled, reference.bytes, here)

    (front, phrase) = grammar.cut_last_phrase(chain)
    found = @read(phrase, search)
    prove match phrase_meaning(@labeled, phrase.bytes, search) {
      :one(at) => found == [at]
      :nothing => found.size == 0
      :several => found.size > 1
    } by {
      prove if found.size > 0 { found.has(found[0]) }
      prove if found.size > 1 { found.has(found[1]) and found[0] != found[1] }
    }

    if found.size > 1 { fail :ambiguous(reference) }
    [at] = found else fail :no_match(reference)
    chain = front else return at
    search = :within(at)
  }
}

// A reference in an unnumbered node reads as it would in the part around that node.
fn References.standpoint(self, from: Str?) -> Size? fails ReferenceError {
  claim if is_place(@labeled, from) {
    succeeds and result == part_at(@labeled, from)
  } else {
    fails :unknown_id(_)
  }

  id = try from
  match @labeled.outline.places.get(id) {
    some(:part(at)) => at
    some(:inside(part)) => part
    none => fail :unknown_id(id)
  }
}

// Returns every part that one phrase could mean.
fn References.read(self, phrase: Str, search: Search) -> List<Size> {
  require @has_place(search.place())

  claim has_no_repeats(result)
  claim every at: Size {
    result.has(at) == could_mean(@labeled, phrase.bytes, search, at)
  }

  match grammar.read_phrase(phrase) {
    some(:this(kind)) => if search is :around(here) and @enclosing(kind, here) is some(at) {
      [at]
    } else {
      []
    }
    some(:labeled(kind, label)) => @follow(kind, label, search)
    none => []
  }
}
