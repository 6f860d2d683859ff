// A counter, and how it builds a label from a number and the label of its scope.

import ./number { Number }
import ./style { Style }

// How the third node in scope 2 is labeled: 3, 2.3, 2-3 or 2(3).
pub table Form | separator: Str | open: Str | close: Str {
  plain        | ""             | ""        | ""
  dotted       | "."            | ""        | ""
  dashed       | "-"            | ""        | ""
  bracketed    | ""             | "("       | ")"
}

pub data Counter {
  // The kinds of node that advance it. References call a node by its kind, as in "clause 4".
  kinds: List<Text>,
  style: Style = :arabic,
  form: Form = :plain,

  // It starts again in each node of these kinds. The nearest one around a node is that node's
  // scope, and if there's none, the document is.
  restarts_in: List<Text> = [],
}

// The stem is the label that this one extends, if any.
internal fn Counter.label(self, stem: Str?, number: Number) -> Text {
  own = "{@form.open}{@style.write(number)}{@form.close}"
  if stem is some(front) { "{front}{@form.separator}{own}" } else { own }
}

// Takes a label apart, or returns none if this counter couldn't have made it.
internal fn Counter.split(self, label: Str, has_stem: Bool) -> (Str?, Number)? {
  claim if result is some((stem, number)) {
    (stem is not none) == has_stem and @label(stem, number) == label
  }

  // The numeral follows the last separator or bracket.
  front = try label.strip_suffix(@form.close)
  start = (front.bytes.find_last_where(byte => byte is '.' | '-' | '(') else -1) + 1
  number = try @style.read(front[start..])

  joint = "{@form.separator}{@form.open}"
  stem: Str? = if has_stem { try front[..start].strip_suffix(joint) } else { none }
  if @label(stem, number) == label { (stem, number) } else { none }
}

pub proof fn labels_differ(counter: Counter, stem: Str?, a: Number, b: Number) {
  claim if counter.label(stem, a) == counter.label(stem, b) { a == b }
}
