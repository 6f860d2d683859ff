// The rules for labels say the same of an outline's parts as of the rows that it was made from.

part of outline

pub proof fn rules_agree(outline: Outline, scheme: Scheme, rows: [Row], labels: Map<Text, Text>) {
  require outline.describes(scheme, rows)

  claim outline.allows(scheme, labels) == are_sound(scheme, rows, labels)

  prove every at, part in outline.parts {
    outline.allows_at(scheme, labels, at) == has_sound_label(scheme, rows, labels, part.row)
  } by {
    rules_agree_at(outline, scheme, rows, labels, at)
  }
}

proof fn rules_agree_at(
  outline: Outline,
  scheme: Scheme,
  rows: [Row],
  labels: Map<Text, Text>,
  at: Int,
) {
  require outline.describes(scheme, rows), 0 <= at < outline.parts.size

  claim outline.allows_at(scheme, labels, at)
    == has_sound_label(scheme, rows, labels, outline.parts[at].row)

  part = outline.parts[at]
  prove every i, other in outline.parts {
    outline.label_in(labels, i) == label_at(rows, labels, other.row)
  }

  prove every i, other in outline.parts {
    (other.series == part.series) == share_a_series(scheme, rows, other.row, part.row)
  } by {
    series_agree(outline, scheme, rows, i, at)
  }

  prove every r in 0..part.row {
    if share_a_series(scheme, rows, r, part.row) {
      outline.find(rows[r].id) is some(i) and i < at and outline.parts[i].row == r
    }
  }
}

pub proof fn series_agree(outline: Outline, scheme: Scheme, rows: [Row], i: Int, j: Int) {
  require outline.describes(scheme, rows), 0 <= i < outline.parts.size, 0 <= j < outline.parts.size

  claim (outline.parts[i].series == outline.parts[j].series)
    == share_a_series(scheme, rows, outline.parts[i].row, outline.parts[j].row)
}

pub proof fn counting_gives_ordinals(
  outline: Outline,
  scheme: Scheme,
  rows: [Row],
  numbers: [Number],
  at: Size,
) {
  require outline.describes(scheme, rows), at < outline.parts.size
  require numbers.size == outline.parts.size
  require every i in 0..numbers.size { outline.counts_on(numbers, i) }
  decreases at

  claim numbers[at].whole == ordinal(scheme, rows, outline.parts[at].row)

  part = outline.parts[at]
  prove every i, other in outline.parts {
    (other.series == part.series) == share_a_series(scheme, rows, other.row, part.row)
  } by {
    series_agree(outline, scheme, rows, i, at)
  }

  prove every r in 0..part.row {
    if share_a_series(scheme, rows, r, part.row) {
      outline.find(rows[r].id) is some(i) and i < at and outline.parts[i].row == r
    }
  }

  prove outline.counts_on(numbers, at)
  if outline.parts[..at].find_last_where(earlier => earlier.series == part.series) is some(last) {
    ordinal_follows(scheme, rows, outline.parts[last].row, part.row)
    counting_gives_ordinals(outline, scheme, rows, numbers, last)
  }
}

proof fn ordinal_follows(scheme: Scheme, rows: [Row], last: Int, at: Int) {
  require 0 <= last < at, share_a_series(scheme, rows, last, at)
  require every i in last + 1..at { not share_a_series(scheme, rows, i, at) }

  claim ordinal(scheme, rows, at) == ordinal(scheme, rows, last) + 1

  prove range_list(0, at)[last] == last
}

// A counter's scope at a row is at or around the nearest part there.
proof fn scope_encloses(
  scheme: Scheme,
  rows: [Row],
  parts: [Part],
  counter: Size,
  row: Int?,
  scope: Size?,
  nearest: Size?,
) {
  require counter < scheme.counters.size
  require every at, part in parts {
    is_right(scheme, rows, parts, part) and (part.parent else -1) < at
  }

  require every j, later in parts {
    every i in 0..j { parts[i].row < later.row }
  }

  require is_same_place(parts, scope, nearest_restart(scheme.counters[counter], rows, row))
  require is_same_place(parts, nearest, nearest_numbered(scheme, rows, row))
  decreases (row else -1) + 1

  claim encloses(parts, scope, nearest)

  at = row else return
  if not 0 <= at < rows.size { return }
  if scheme.counter_of(rows[at].kind) is none {
    scope_encloses(scheme, rows, parts, counter, parent_of(rows, at), scope, nearest)
  } else if nearest is some(part) and not scheme.counters[counter].restarts_in.has(rows[at].kind) {
    scope_encloses(scheme, rows, parts, counter, parent_of(rows, at), scope, parts[part].parent)
  }
}

pub proof fn enclosing_is_transitive(parts: [Part], outer: Size?, middle: Size?, inner: Size?) {
  require encloses(parts, outer, middle), encloses(parts, middle, inner)
  decreases (inner else -1) + 1

  claim encloses(parts, outer, inner)

  if middle is not none and middle != inner and inner is some(at) {
    enclosing_is_transitive(parts, outer, middle, parts[at].parent)
  }
}

proof fn rows_give_nested_parts(scheme: Scheme, rows: [Row], parts: [Part]) {
  require every part in parts { is_right(scheme, rows, parts, part) }
  require every j, later in parts {
    every i in 0..j { parts[i].row < later.row }
  }

  claim are_nested(parts)

  prove every j, later in parts {
    every i, earlier in parts {
      if later.parent is some(parent) and parent < i < j { (earlier.parent else -1) >= parent }
    }
  } by {
    if later.parent is some(outer) {
      rows_inside_are_deeper(scheme, rows, parts[outer].row, later.row)
      deeper_rows_are_inside(scheme, rows, parts[outer].row, earlier.row)
    }
  }
}

proof fn rows_inside_are_deeper(scheme: Scheme, rows: [Row], outer: Int, at: Int) {
  require 0 <= outer < rows.size, 0 <= at < rows.size
  require nearest_numbered(scheme, rows, parent_of(rows, at)) == outer
  decreases at

  claim outer < at and every i in outer + 1..=at { rows[i].depth > rows[outer].depth }

  if parent_of(rows, at) is some(parent) and parent != outer {
    rows_inside_are_deeper(scheme, rows, outer, parent)
  }
}

proof fn deeper_rows_are_inside(scheme: Scheme, rows: [Row], outer: Int, at: Int) {
  require 0 <= outer < at < rows.size, scheme.counter_of(rows[outer].kind) is not none
  require every i in outer + 1..=at { rows[i].depth > rows[outer].depth }
  decreases at

  claim (nearest_numbered(scheme, rows, parent_of(rows, at)) else -1) >= outer

  if parent_of(rows, at) is some(parent) and parent != outer {
    deeper_rows_are_inside(scheme, rows, outer, parent)
  }
}

// The parts inside one follow it with no gaps.
pub proof fn encloses_all_between(outline: Outline, outer: Size, at: Size, last: Size) {
  require outer <= at <= last < outline.parts.size, encloses(outline.parts, outer, last)
  decreases at + last

  claim encloses(outline.parts, outer, at)

  if at == outer or at == last { return }
  around_last = outline.parts[last].parent else return
  if at <= around_last {
    encloses_all_between(outline, outer, at, around_last)
  } else if outline.parts[at].parent is some(parent) {
    encloses_all_between(outline, outer, parent, last)
  }
}
