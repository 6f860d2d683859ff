// What a reference means to a reader, who has no index and looks at every part. Only the proofs use
// these, and they hold `resolve` to them.

part of references

pub type Meaning = one(Size) | nothing | several

// A reference that ends with the document's name is read there, and not where it stands.
pub spec fn meaning_of(labeled: Labeled, reference: [u8], here: Size?) -> Meaning {
  ending = connective.bytes + labeled.scheme.document.bytes
  if reference.ends_with(ending) {
    chain_meaning(labeled, reference[..reference.size - ending.size], :within(none))
  } else {
    chain_meaning(labeled, reference, :around(here))
  }
}

// Phrases are read from the last to the first, and every one of them has to have just one meaning.
spec fn chain_meaning(labeled: Labeled, chain: [u8], search: Search) -> Meaning {
  decreases chain.size

  cut = last_connective(chain) else return phrase_meaning(labeled, chain, search)
  outer = phrase_meaning(labeled, chain[cut + connective.size..], search)
  if outer is :one(at) { chain_meaning(labeled, chain[..cut], :within(at)) } else { outer }
}

spec fn phrase_meaning(labeled: Labeled, phrase: [u8], search: Search) -> Meaning {
  claim match result {
    :one(at) => could_mean(labeled, phrase, search, at) and every other in 0..labeled.labels.size {
      if could_mean(labeled, phrase, search, other) { other == at }
    }
    :nothing => every at in 0..labeled.labels.size { not could_mean(labeled, phrase, search, at) }
    :several => any j in 0..labeled.labels.size {
      any i in 0..j {
        could_mean(labeled, phrase, search, i) and could_mean(labeled, phrase, search, j)
      }
    }
  }

  parts = range_list(0, labeled.labels.size)
  first = parts.find_where(at => could_mean(labeled, phrase, search, at)) else return :nothing
  last = parts.find_last_where(at => could_mean(labeled, phrase, search, at))
  if last == first { :one(first) } else { :several }
}

// Naming the wrong Part never finds anything, since what's read after an "of" lies inside it.
pub proof fn of_means_inside(labeled: Labeled, phrase: [u8], outer: Size) {
  claim if phrase_meaning(labeled, phrase, :within(outer)) is :one(at) {
    at != outer and encloses(labeled.outline.parts, outer, at)
  }

  if phrase_meaning(labeled, phrase, :within(outer)) is :one(at)
      and phrase.find_last(' ') is some(space) {
    leads_inside(labeled, phrase[..space], pieces_of(phrase[space + 1..]), outer, at)
  }
}

spec fn could_mean(labeled: Labeled, phrase: [u8], search: Search, at: Int) -> Bool {
  claim if result { 0 <= at < labeled.labels.size }

  if phrase.starts_with("this ") {
    return search is :around(here) and nearest_of_kind(labeled, phrase[5..], here) == at
  }

  space = phrase.find_last(' ') else return false
  leads_to(labeled, phrase[..space], pieces_of(phrase[space + 1..]), search, at)
}

// In "clause 4(2)(b)", the kind goes with the 4, and each label after it is at home in the last.
spec fn leads_to(labeled: Labeled, kind: [u8], labels: [[u8]], search: Search, at: Int) -> Bool {
  decreases labels.size
  claim if result { 0 <= at < labeled.labels.size }

  label = labels.last() else return false
  if labels.size == 1 { return is_found(labeled, kind, label, search, at) }
  home_of(labeled, at) is some(outer)
    and is_named(labeled, outer, label, at)
    and leads_to(labeled, kind, labels[..labels.size - 1], search, outer)
}

spec fn is_found(labeled: Labeled, kind: [u8], label: [u8], search: Search, at: Int) -> Bool {
  if not is_called(labeled, kind, label, at) { return false }
  series = labeled.outline.parts[at].series
  match search {
    :around(here) => home_of(labeled, at) == nearest_home_of(labeled, series.counter, here)
    :within(some(scope)) if has_its_own(labeled, kind, label, scope) => series.scope == scope
    :within(some(outer)) if not is_home_to(labeled, kind, label, outer) =>
      may_follow_of(labeled, outer, at)
    :within(place) => home_of(labeled, at) == place
  }
}

// "of" may name any part around this one, as far out as its home.
spec fn may_follow_of(labeled: Labeled, outer: Size, at: Int) -> Bool {
  part = labeled.outline.parts.get(at) else return false
  encloses(labeled.outline.parts, outer, part.parent)
    and encloses(labeled.outline.parts, home_of(labeled, at), outer)
}

spec fn has_its_own(labeled: Labeled, kind: [u8], label: [u8], scope: Int) -> Bool {
  any at, part in labeled.outline.parts {
    is_called(labeled, kind, label, at) and part.series.scope == scope
  }
}

spec fn is_home_to(labeled: Labeled, kind: [u8], label: [u8], home: Size) -> Bool {
  any at in 0..labeled.labels.size {
    is_called(labeled, kind, label, at) and home_of(labeled, at) == home
  }
}

spec fn is_called(labeled: Labeled, kind: [u8], label: [u8], at: Int) -> Bool {
  labeled.outline.parts.get(at) is some(part)
    and part.kind.bytes == kind
    and labeled.printed(at) == label
}

spec fn is_named(labeled: Labeled, home: Size?, label: [u8], at: Int) -> Bool {
  0 <= at < labeled.labels.size and home_of(labeled, at) == home and labeled.printed(at) == label
}

// The scope of the first number in a part's short label.
spec fn home_of(labeled: Labeled, at: Int) -> Size? {
  claim if result is some(home) { home < at < labeled.labels.size }

  part = try labeled.outline.parts.get(at)
  if form_of(labeled, at) == :bracketed { part.series.scope } else { base_of(labeled, at) }
}

// The scope of the first number in its whole label.
spec fn base_of(labeled: Labeled, at: Int) -> Size? {
  decreases at
  claim if result is some(base) { base < at < labeled.labels.size }

  scope = try (try labeled.outline.parts.get(at)).series.scope
  if form_of(labeled, at) == :plain { scope } else { base_of(labeled, scope) }
}

spec fn form_of(labeled: Labeled, at: Int) -> Form {
  part = labeled.outline.parts.get(at) else return :plain
  labeled.scheme.counter_for(part.kind).form
}

spec fn nearest_of_kind(labeled: Labeled, kind: [u8], place: Size?) -> Size? {
  decreases (place else -1) + 1
  claim if result is some(at) { at < labeled.labels.size }

  part = try labeled.outline.parts.get(try place)
  if part.kind.bytes == kind { place } else { nearest_of_kind(labeled, kind, part.parent) }
}

spec fn nearest_home_of(labeled: Labeled, counter: Size, place: Size?) -> Size? {
  decreases (place else -1) + 1

  part = try labeled.outline.parts.get(try place)
  if is_home(labeled, place, counter) {
    place
  } else {
    nearest_home_of(labeled, counter, part.parent)
  }
}

spec fn is_home(labeled: Labeled, place: Size?, counter: Size) -> Bool {
  any at, part in labeled.outline.parts {
    home_of(labeled, at) == place and part.series.counter == counter
  }
}

// Whether a reference can stand there: in one of the document's nodes, or outside them all.
pub spec fn is_place(labeled: Labeled, from: Str?) -> Bool {
  from is not some(id) or labeled.outline.places.has(id)
}

// The nearest part at or around the node where a reference stands.
pub spec fn part_at(labeled: Labeled, from: Str?) -> Size? {
  claim if result is some(at) { at < labeled.labels.size }

  match try labeled.outline.places.get(try from) {
    :part(at) => at
    :inside(part) => part
  }
}

spec fn has_no_repeats(found: [Size]) -> Bool {
  every j, later in found {
    every i in 0..j { found[i] != later }
  }
}
