// Draws lists that begin a sentence, from so few words that good and bad items often look alike.
// Asking `resolve` about each item alone says which one a failure should quote.

import numbering { Counter, Numbering, ReferenceError, Scheme }
import random { Rng }
import ./model { capitalized }
import ./samples { rows }

const document = "these Terms and Conditions"

// Only the Schedule has a clause 2, and there are two notes 1.1.
fn lease() -> Numbering {
  counters = [
    Counter { kinds: ["Schedule"] },
    Counter { kinds: ["clause"], restarts_in: ["Schedule"] },
    Counter { kinds: ["note"], form: :dotted, restarts_in: ["Schedule", "Part"] },
    Counter { kinds: ["Part"] },
    Counter { kinds: ["part"], form: :bracketed, restarts_in: ["Schedule"] },
  ]

  Numbering.of_rows(
    Scheme(counters, document: document),
    rows("""
      Part general
        clause rent
        note law
        part yard
      Schedule plans
        clause access
        clause repairs
        note scale
        note north
        part house
        part garden
      """),
  )
}

table labels_of(kind: Str) -> Str {
  "note" => "1.1 1.2 1.3"
  "part" => "(1) (2)"
  else   => "1 2"
}

// Returns a list, and each of its items as it's written out.
fn drafted(edit rng: Rng) -> (Text, List<Text>) {
  var groups = List<Text>(), items = List<Text>()
  for _ in 0..=rng.below(3) {
    kind = ["clause", "note", "part", "Part"][rng.below(4)]
    choices = labels_of(kind).words().list()
    labels = List.filled_by(1 + rng.below(2), _ => "{choices[rng.below(choices.size)]}")
    of_part = ["", "", " of Schedule 1", " of {document}"][rng.below(4)]
    groups.push("{kind}{["", "s"][rng.below(2)]} {labels.join(" or ")}{of_part}")
    items.extend(labels.map(label => "{kind} {label}{of_part}"))
  }

  (groups.join(", or "), items)
}

fn expected(numbers: Numbering, list: Str, items: [Text]) -> ReferenceError? {
  var doubt: ReferenceError? = none
  for at, item in items {
    _ = numbers.resolve(item) catch e {
      quoted = if at == 0 and list.starts_with(item) { capitalized(item) } else { item }
      if e is :ambiguous(_) {
        if doubt is none { doubt = :ambiguous(quoted) }
        continue
      }

      // If no item before it says otherwise, "Parts" is taken as it's written.
      return :no_match(
        if at == 0 and item.starts_with("part ") { capitalized(item) } else { quoted }
      )
    }
  }

  doubt
}

test "a failure quotes the item at fault, with the capital only if that's the first" (seed: u64) {
  var rng = random.new(seed)
  numbers = lease()
  for _ in 0..20 {
    (list, items) = drafted(edit rng)
    var failure: ReferenceError? = none
    _ = numbers.resolve_all(capitalized(list)) catch e { failure = e }
    expect (list, failure) == (list, expected(numbers, list, items))
  }
}
