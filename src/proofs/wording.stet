// Phrases that are joined into a chain come apart at the same places.

part of wording

// Whether a phrase stays in one piece, even after a connective.
pub spec fn is_one_phrase(phrase: [u8]) -> Bool { not ([' '] + phrase).contains(connective) }

// A phrase, after the rest of its chain if there's any.
pub spec fn chained(front: [u8]?, phrase: [u8]) -> [u8] {
  if front is some(inner) { inner + connective.bytes + phrase } else { phrase }
}

pub proof fn this_is_one_phrase(kind: [u8]) {
  require is_safe_kind(kind)

  claim is_one_phrase("this ".bytes + kind)

  prove every at in 0..kind.size + 7 {
    not appears_at([' '] + "this ".bytes + kind, connective.bytes, at)
  } by {
    prove not appears_at([' '] + kind + [' '], connective.bytes, at - 5)
    connective_at([' '] + "this ".bytes + kind, at)
    connective_at([' '] + kind + [' '], at - 5)
  }
}

pub proof fn labeled_is_one_phrase(kind: [u8], label: [u8]) {
  require is_safe_kind(kind), not label.has(' ')

  claim is_one_phrase(kind + [' '] + label)
  claim not (kind + [' '] + label).starts_with("this ")
  claim (kind + [' '] + label).find_last(' ') == kind.size

  phrase = kind + [' '] + label
  prove phrase[kind.size] == ' '
  prove not appears_at([' '] + kind + [' '], " this ".bytes, 0)
  prove every at in 0..phrase.size + 2 { not appears_at([' '] + phrase, connective.bytes, at) } by {
    prove not appears_at([' '] + kind + [' '], connective.bytes, at)
    connective_at([' '] + phrase, at)
    connective_at([' '] + kind + [' '], at)
  }
}

pub proof fn chain_comes_apart(front: [u8]?, phrase: [u8]) {
  require is_one_phrase(phrase)

  claim last_connective(chained(front, phrase)) == front?.size

  chain = chained(front, phrase)
  start = chain.size - phrase.size
  if front is some(inner) { prove appears_at(chain, connective.bytes, inner.size) }
  prove every at in (front?.size else -1) + 1..chain.size {
    not appears_at(chain, connective.bytes, at)
  } by {
    prove not appears_at([' '] + phrase, connective.bytes, at - start + 1)
    connective_at(chain, at)
    connective_at([' '] + phrase, at - start + 1)
  }
}

// So a chain can't seem to end with a name whose last phrase is of another kind.
pub proof fn ending_has_last_kind(chain: [u8], name: [u8]) {
  require chain.ends_with(connective.bytes + name)

  claim last_kind(chain) == last_kind(connective.bytes + name)

  ending = connective.bytes + name
  start = chain.size - ending.size
  prove appears_at(ending, connective.bytes, 0)
  prove every at in 0..ending.size {
    appears_at(ending, connective.bytes, at) == appears_at(chain, connective.bytes, start + at)
  } by {
    connective_at(ending, at)
    connective_at(chain, start + at)
  }

  if last_connective(ending) is some(at) {
    prove appears_at(chain, connective.bytes, start + at)
    if last_connective(chain) is some(other) {
      prove appears_at(ending, connective.bytes, other - start)
    }

    prove last_connective(chain) == start + at
    prove chain[start + at + 4..] == ending[at + 4..]
  }
}

proof fn connective_at(text: [u8], at: Int) {
  claim appears_at(text, connective.bytes, at)
    == (0 <= at <= text.size - 4
      and text[at] == ' '
      and text[at + 1] == 'o'
      and text[at + 2] == 'f'
      and text[at + 3] == ' ')
}
