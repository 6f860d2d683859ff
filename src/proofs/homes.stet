// How a part's home lies among the parts around it.

part of references

proof fn home_encloses(labeled: Labeled, at: Size) {
  require at < labeled.labels.size
  decreases at

  spec parts = labeled.outline.parts
  claim encloses(parts, base_of(labeled, at), parts[at].series.scope)
  claim encloses(parts, base_of(labeled, at), parts[at].parent)
  claim encloses(parts, home_of(labeled, at), parts[at].parent)

  if parts[at].series.scope is some(scope) { home_encloses(labeled, scope) }
  enclosing_is_transitive(parts, base_of(labeled, at), parts[at].series.scope, parts[at].parent)
}

proof fn no_home_is_skipped(labeled: Labeled, counter: Size, place: Size?) {
  require (place else -1) < labeled.labels.size
  decreases (place else -1) + 1

  spec parts = labeled.outline.parts
  spec nearest = nearest_home_of(labeled, counter, place)
  claim (nearest else -1) <= (place else -1)
  claim every at, part in parts {
    if part.series.counter == counter {
      encloses(parts, home_of(labeled, at), place) == encloses(parts, home_of(labeled, at), nearest)
    }
  }

  if place is some(inner) { no_home_is_skipped(labeled, counter, parts[inner].parent) }
}

// A part is clear in one that its label is built on, unless a rival could be named with that too.
proof fn stem_settles(labeled: Labeled, at: Size, stem: Size) {
  require at < labeled.labels.size

  spec parts = labeled.outline.parts

  require may_follow_of(labeled, stem, at)
  require stem != parts[at].series.scope and stem != home_of(labeled, at)

  claim is_clear(labeled, at, :within(stem)) == every rival in 0..parts.size {
    if is_called(labeled, kind_of(labeled, at), labeled.printed(at), rival)
        and may_follow_of(labeled, stem, rival) {
      rival == at
    }
  }

  prove every rival, part in parts {
    if part.series.scope == stem or home_of(labeled, rival) == stem {
      may_follow_of(labeled, stem, rival)
    }
  } by {
    home_encloses(labeled, rival)
  }
}

proof fn leads_inside(labeled: Labeled, kind: [u8], labels: [[u8]], outer: Size, at: Size) {
  require leads_to(labeled, kind, labels, :within(outer), at)
  decreases labels.size

  claim at != outer and encloses(labeled.outline.parts, outer, at)

  home_encloses(labeled, at)
  if labels.size > 1 and home_of(labeled, at) is some(home) {
    leads_inside(labeled, kind, labels[..labels.size - 1], outer, home)
    enclosing_is_transitive(labeled.outline.parts, outer, home, at)
  }
}
