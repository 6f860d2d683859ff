// The wording that `cite` gives is read back as its target.

part of references

// Reading a part's wording leads to that part, and any phrases before it are then read in there.
proof fn wording_reads_back(labeled: Labeled, at: Size, here: Size?, front: [u8]?) {
  require at < labeled.labels.size
  decreases at

  claim meaning_of(labeled, chained(front, wording_of(labeled, at, here)), here)
    == read_on(labeled, front, at)

  head = head_of(labeled, at, here)
  phrase = kind_of(labeled, head) + [' '] + label_of(labeled, at, here)
  if is_this(labeled, at, here) {
    this_reads_back(labeled, at, here, front)
  } else if is_clear(labeled, head, :around(here)) {
    phrase_reads_back(labeled, at, here, front, :around(here))
    is_not_the_document(labeled, head, chained(front, phrase))
  } else {
    outer_is_enough(labeled, head)
    phrase_reads_back(labeled, at, here, front, :within(outer_of(labeled, head)))
    if outer_of(labeled, head) is some(outer) {
      wording_reads_back(labeled, outer, here, chained(front, phrase))
    }
  }
}

spec fn read_on(labeled: Labeled, front: [u8]?, at: Size) -> Meaning {
  if front is some(chain) { chain_meaning(labeled, chain, :within(at)) } else { :one(at) }
}

proof fn this_reads_back(labeled: Labeled, at: Size, here: Size?, front: [u8]?) {
  require at < labeled.labels.size, is_this(labeled, at, here)

  claim meaning_of(labeled, chained(front, "this ".bytes + kind_of(labeled, at)), here)
    == read_on(labeled, front, at)

  phrase = "this ".bytes + kind_of(labeled, at)
  grammar.this_is_one_phrase(kind_of(labeled, at))
  prove could_mean(labeled, phrase, :around(here), at)
  last_phrase_is_read_first(labeled, front, phrase, :around(here), at)
  is_not_the_document(labeled, at, chained(front, phrase))
}

proof fn phrase_reads_back(labeled: Labeled, at: Size, here: Size?, front: [u8]?, search: Search) {
  require at < labeled.labels.size, is_clear(labeled, head_of(labeled, at, here), search)

  spec kind = kind_of(labeled, head_of(labeled, at, here))
  spec phrase = kind + [' '] + label_of(labeled, at, here)
  claim chain_meaning(labeled, chained(front, phrase), search) == read_on(labeled, front, at)
  claim last_kind(chained(front, phrase)) == kind

  label_reads_back(labeled, at, here, search)
  grammar.labeled_is_one_phrase(kind, label_of(labeled, at, here))

  prove could_mean(labeled, phrase, search, at)
  last_phrase_is_read_first(labeled, front, phrase, search, at)
}

proof fn last_phrase_is_read_first(
  labeled: Labeled,
  front: [u8]?,
  phrase: [u8],
  search: Search,
  at: Size,
) {
  require is_one_phrase(phrase), phrase_meaning(labeled, phrase, search) == :one(at)

  claim chain_meaning(labeled, chained(front, phrase), search) == read_on(labeled, front, at)
  claim last_kind(chained(front, phrase)) == last_kind(phrase) and last_connective(phrase) is none

  grammar.chain_comes_apart(front, phrase)
}

proof fn label_reads_back(labeled: Labeled, at: Size, here: Size?, search: Search) {
  require at < labeled.labels.size, is_clear(labeled, head_of(labeled, at, here), search)
  decreases at

  spec kind = kind_of(labeled, head_of(labeled, at, here))
  spec label = label_of(labeled, at, here)
  claim label.size > 0 and not label.has(' ')
  claim every other in 0..labeled.labels.size {
    leads_to(labeled, kind, pieces_of(label), search, other) == (other == at)
  }

  printed_shape(labeled, at)
  if stem_to_add(labeled, at, here) is some(stem) {
    label_reads_back(labeled, stem, here, search)
    front = label_of(labeled, stem, here)
    prove pieces_of(label) == pieces_of(front) + [labeled.printed(at)]
  }
}

proof fn outer_is_enough(labeled: Labeled, at: Size) {
  require at < labeled.labels.size

  claim is_clear(labeled, at, :within(outer_of(labeled, at)))

  scope_is_enough(labeled, at)
}

// Where its home isn't enough to tell a part from the others, its own scope is.
proof fn scope_is_enough(labeled: Labeled, at: Size) {
  require at < labeled.labels.size

  claim is_clear(labeled, at, :within(labeled.outline.parts[at].series.scope))

  part = labeled.outline.parts[at]
  search: Search = :within(part.series.scope)
  prove every other in 0..labeled.labels.size {
    if is_found(labeled, kind_of(labeled, at), labeled.printed(at), search, other) { other == at }
  } by {
    rival = labeled.outline.parts[other]
    if rival.series.scope != part.series.scope {
      // Only a dotted or dashed label is at home outside its scope, and it has its separator.
      style.spelling_reads_back(labeled.scheme.counter_for(part.kind).style, labeled.numbers[at])
    }
  }
}

proof fn printed_shape(labeled: Labeled, at: Size) {
  require at < labeled.labels.size

  spec label = labeled.printed(at)
  claim label.size > 0 and not label.has(' ')
  claim (label.last() == ')') == (form_of(labeled, at) == :bracketed)
  claim if form_of(labeled, at) == :bracketed { label.find_last('(') == 0 }

  label_has_no_space(labeled, at)
  style.spelling_reads_back(
    labeled.scheme.counter_for(labeled.outline.parts[at].kind).style,
    labeled.numbers[at],
  )
}

proof fn label_has_no_space(labeled: Labeled, at: Size) {
  require at < labeled.labels.size
  decreases at

  claim not labeled.labels[at].bytes.has(' ')

  part = labeled.outline.parts[at]
  if part.series.scope is some(scope) { label_has_no_space(labeled, scope) }
}

proof fn is_not_the_document(labeled: Labeled, at: Size, chain: [u8]) {
  require at < labeled.labels.size, last_kind(chain) == kind_of(labeled, at)

  claim not chain.ends_with(connective.bytes + labeled.scheme.document.bytes)

  if chain.ends_with(connective.bytes + labeled.scheme.document.bytes) {
    grammar.ending_has_last_kind(chain, labeled.scheme.document.bytes)
  }
}

proof fn only_item(found: [Size], at: Size) {
  require has_no_repeats(found)

  claim (found == [at]) == (found.has(at) and every other in found { other == at })
}

spec fn joined(phrases: [Text]) -> [u8]? {
  last = try phrases.last()
  chained(joined(phrases[..phrases.size - 1]), last.bytes)
}

proof fn joined_is_join(phrases: [Text]) {
  decreases phrases.size

  claim if phrases.size > 0 { joined(phrases) == phrases.join(connective) }

  if phrases.size > 0 { joined_is_join(phrases[..phrases.size - 1]) }
}

spec fn has_a_numbered_kind(labeled: Labeled, phrase: [u8]) -> Bool {
  any part in labeled.outline.parts {
    if phrase.starts_with("this ") {
      phrase[5..] == part.kind.bytes
    } else {
      phrase.find_last(' ') is some(space) and phrase[..space] == part.kind.bytes
    }
  }
}
