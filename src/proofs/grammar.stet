// Phrases that are joined into a chain come apart at the same places.

part of grammar

// Whether a phrase stays in one piece, even after a connective.
pub spec fn is_one_phrase(phrase: [u8]) -> Bool { not ([' '] + phrase).contains(connective) }

// A phrase, after the rest of its chain if there's any.
pub spec fn chained(front: [u8]?, phrase: [u8]) -> [u8] {
  if front is some(inner) { inner + connective.bytes + phrase } else { phrase }
}

pub proof fn this_is_one_phrase(kind: [u8]) {
  require is_safe_kind(kind)

  claim is_one_phrase("this ".bytes + kind)
}

pub proof fn labeled_is_one_phrase(kind: [u8], label: [u8]) {
  require is_safe_kind(kind), not label.has(' ')

  claim is_one_phrase(kind + [' '] + label)
  claim not (kind + [' '] + label).starts_with("this ")
  claim (kind + [' '] + label).find_last(' ') == kind.size
}

pub proof fn chain_comes_apart(front: [u8]?, phrase: [u8]) {
  require is_one_phrase(phrase)

  claim last_connective(chained(front, phrase)) == front?.size

  chain = chained(front, phrase)
  if front is some(inner) { prove appears_at(chain, connective.bytes, inner.size) }
}

// So a chain can't seem to end with a name whose last phrase is of another kind.
pub proof fn ending_has_last_kind(chain: [u8], name: [u8]) {
  require chain.ends_with(connective.bytes + name)

  claim last_kind(chain) == last_kind(connective.bytes + name)

  ending = connective.bytes + name
  start = chain.size - ending.size
  prove appears_at(ending, connective.bytes, 0)
  prove every at in 0..ending.size {
    appears_at(ending, connective.bytes, at) == appears_at(chain, connective.bytes, start + at)
  }
}
