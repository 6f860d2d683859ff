// Which wording a reference gets. Only the proofs use these, and they hold `cite` to them.

part of references

// A reference stops at the first phrase that's clear to its reader, and goes no further out.
pub spec fn wording_of(labeled: Labeled, at: Size, here: Size?) -> [u8] {
  decreases at

  if is_this(labeled, at, here) { return "this ".bytes + kind_of(labeled, at) }

  head = head_of(labeled, at, here)
  phrase = kind_of(labeled, head) + [' '] + label_of(labeled, at, here)
  if is_clear(labeled, head, :around(here)) { return phrase }

  outer =
    outer_of(labeled, head) else return phrase + connective.bytes + labeled.scheme.document.bytes
  phrase + connective.bytes + wording_of(labeled, outer, here)
}

spec fn is_this(labeled: Labeled, at: Size, here: Size?) -> Bool {
  nearest_of_kind(labeled, kind_of(labeled, at), here) == at
}

// Whether a part's kind and short label lead to it, and to nothing else.
spec fn is_clear(labeled: Labeled, at: Size, search: Search) -> Bool {
  every other in 0..labeled.labels.size {
    is_found(labeled, kind_of(labeled, at), labeled.printed(at), search, other) == (other == at)
  }
}

// The part that a phrase's label starts from, which is clause 4 in "clause 4(2)(b)".
spec fn head_of(labeled: Labeled, at: Size, here: Size?) -> Size {
  decreases at
  claim result <= at

  if stem_to_add(labeled, at, here) is some(stem) { head_of(labeled, stem, here) } else { at }
}

spec fn label_of(labeled: Labeled, at: Size, here: Size?) -> [u8] {
  decreases at

  stem = stem_to_add(labeled, at, here) else return labeled.printed(at)
  label_of(labeled, stem, here) + labeled.printed(at)
}

// A bracketed label that isn't clear goes after its scope's, if nothing else there looks the same.
spec fn stem_to_add(labeled: Labeled, at: Size, here: Size?) -> Size? {
  claim if result is some(stem) { stem < at }

  if is_clear(labeled, at, :around(here)) { none } else { joinable_scope(labeled, at) }
}

spec fn joinable_scope(labeled: Labeled, at: Size) -> Size? {
  claim if result is some(stem) { stem < at }

  if form_of(labeled, at) != :bracketed { return none }
  stem = try home_of(labeled, at)
  is_alone = every other in 0..labeled.labels.size {
    is_named(labeled, stem, labeled.printed(at), other) == (other == at)
  }

  if is_alone { stem } else { none }
}

// What follows "of". The scopes that a dotted label already names are skipped if they can be.
spec fn outer_of(labeled: Labeled, at: Size) -> Size? {
  claim if result is some(outer) { outer < at }

  home = home_of(labeled, at)
  if is_clear(labeled, at, :within(home)) { home } else { settling_stem(labeled, at, at) }
}

// Of the parts that the label of `inner` is built on, the outermost in which `at` is clear.
spec fn settling_stem(labeled: Labeled, at: Size, inner: Size) -> Size? {
  decreases inner
  claim if result is some(stem) { stem < inner and is_clear(labeled, at, :within(stem)) }

  if form_of(labeled, inner) == :plain { return none }
  stem = try (try labeled.outline.parts.get(inner)).series.scope
  if settling_stem(labeled, at, stem) is some(outer) { return outer }
  if is_clear(labeled, at, :within(stem)) { stem } else { none }
}

spec fn kind_of(labeled: Labeled, at: Int) -> [u8] {
  part = labeled.outline.parts.get(at) else return []
  part.kind.bytes
}
