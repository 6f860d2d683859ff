// A counter, and how it builds a label from a number and the label of its scope.

import ./number { Number }
import ./style { Style, spelling_reads_back }

// How the third node in scope 2 is labeled: 3, 2.3, 2-3 or 2(3).
pub table Form | separator: Str | open: Str | close: Str {
  plain        | ""             | ""        | ""
  dotted       | "."            | ""        | ""
  dashed       | "-"            | ""        | ""
  bracketed    | ""             | "("       | ")"
}

pub data Counter {
  // The kinds of node that advance it. References call a node by its kind, as in "clause 4".
  kinds: List<Text>,
  style: Style = :arabic,
  form: Form = :plain,

  // It starts again in each node of these kinds. The nearest one around a node is that node's
  // scope, and if there's none, the document is.
  restarts_in: List<Text> = [],
}

// The stem is the label that this one extends, if any.
internal fn Counter.label(self, stem: Str?, number: Number) -> Text {
  claim result == @spelling(stem.map(front => front.bytes), number)

  own = "{@form.open}{@style.write(number)}{@form.close}"
  if stem is some(front) { "{front}{@form.separator}{own}" } else { own }
}

// Takes a label apart, or returns none if this counter couldn't have made it.
internal fn Counter.split(self, label: Str, has_stem: Bool) -> (Str?, Number)? {
  claim if result is some((stem, number)) {
    (stem is not none) == has_stem and @label(stem, number) == label
  }

  // Every label that it could have made is understood.
  claim every number: Number {
    if not has_stem and @spelling(none, number) == label {
      result is some((_, found)) and found == number
    }
  }

  claim every number: Number {
    every stem: Text {
      if has_stem and @form != :plain and @spelling(stem.bytes, number) == label {
        result is some((some(front), found)) and front == stem and found == number
      }
    }
  }

  prove every number: Number {
    every byte in @style.spelling(number) { byte is not '.' | '-' | '(' }
  } by {
    spelling_reads_back(@style, number)
  }

  // The numeral follows the last separator or bracket.
  front = try label.strip_suffix(@form.close)
  start = (front.bytes.find_last_where(byte => byte is '.' | '-' | '(') else -1) + 1
  number = try @style.read(front[start..])

  joint = "{@form.separator}{@form.open}"
  stem: Str? = if has_stem { try front[..start].strip_suffix(joint) } else { none }
  if @label(stem, number) == label { (stem, number) } else { none }
}

// What a label looks like. It's used by the proofs alone.
internal spec fn Counter.spelling(self, stem: [u8]?, number: Number) -> [u8] {
  own = @style.spelling(number)
  front = stem else []
  match @form {
    :bracketed => front + ['('] + own + [')']
    :dotted if stem is not none => front + ['.'] + own
    :dashed if stem is not none => front + ['-'] + own
    else => front + own
  }
}

internal spec fn Counter.could_write(self, stem: [u8]?, label: [u8]) -> Bool {
  any number: Number { label == @spelling(stem, number) }
}

// Labels are compared by the numbers that they spell, so 9 is lower than 10, and IX than X.
internal spec fn Counter.is_lower(self, stem: [u8]?, first: [u8], second: [u8]) -> Bool {
  any low: Number {
    any high: Number {
      first == @spelling(stem, low) and second == @spelling(stem, high) and low < high
    }
  }
}

// The scope whose label one of this counter's extends.
internal spec fn Counter.stem_in(self, scope: Int?) -> Int? {
  if @form == :plain { none } else { scope }
}

pub proof fn lower_means_less(counter: Counter, stem: [u8]?, a: Number, b: Number) {
  claim counter.is_lower(stem, counter.spelling(stem, a), counter.spelling(stem, b)) == (a < b)

  prove every other: Number {
    (if counter.spelling(stem, other) == counter.spelling(stem, a) { other == a })
      and if counter.spelling(stem, other) == counter.spelling(stem, b) { other == b }
  } by {
    labels_differ(counter, stem, other, a)
    labels_differ(counter, stem, other, b)
  }
}

pub proof fn labels_differ(counter: Counter, stem: [u8]?, a: Number, b: Number) {
  claim if counter.spelling(stem, a) == counter.spelling(stem, b) { a == b }

  spelling_reads_back(counter.style, a)
  spelling_reads_back(counter.style, b)
}
