// Ways to ask the package for an answer, which several test files share.

import numbering { Conjunction, Numbering, ReferenceError }

// Words a list of the ids in `targets`, and checks that it reads back as them.
pub fn worded(
  numbers: Numbering,
  targets: Str,
  from: Str? = none,
  conjunction: Conjunction = :all_of,
  begins_sentence: Bool = false,
) -> Text {
  ids = targets.words().map(id => "{id}")
  reference = numbers.cite_all(ids, from, conjunction, begins_sentence)
  expect numbers.resolve_all(reference, from) == numbers.labels().keys().filter(id => ids.has(id))
  if ids is [id] {
    expect numbers.cite(id, from, begins_sentence) == reference
    expect numbers.resolve(reference, from) == id
  }

  reference
}

// The id that `resolve` finds, or else "no match" or "ambiguous".
pub fn resolved(numbers: Numbering, text: Str, from: Str?) -> Text {
  numbers.resolve(text, from) catch e { verdict(e) }
}

// The same for `resolve_all`, with a space between the ids.
pub fn all_resolved(numbers: Numbering, text: Str, from: Str?) -> Text {
  numbers.resolve_all(text, from).join(" ") catch e { verdict(e) }
}

fn verdict(failure: ReferenceError) -> Text {
  match failure {
    :no_match(_) => "no match"
    :ambiguous(_) => "ambiguous"
    else => "{failure}"
  }
}
