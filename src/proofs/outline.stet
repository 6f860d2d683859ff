// The rules for labels say the same of an outline's parts as of the rows that it was made from.

part of outline

pub proof fn rules_agree(outline: Outline, scheme: Scheme, rows: [Row], labels: Map<Text, Text>) {
  require outline.describes(scheme, rows)

  claim outline.allows(scheme, labels) == are_sound(scheme, rows, labels)

  prove every at, part in outline.parts {
    outline.allows_at(scheme, labels, at) == has_sound_label(scheme, rows, labels, part.row)
  } by {
    rules_agree_at(outline, scheme, rows, labels, at)
  }
}

proof fn rules_agree_at(
  outline: Outline,
  scheme: Scheme,
  rows: [Row],
  labels: Map<Text, Text>,
  at: Int,
) {
  require outline.describes(scheme, rows), 0 <= at < outline.parts.size

  claim outline.allows_at(scheme, labels, at)
    == has_sound_label(scheme, rows, labels, outline.parts[at].row)

  part = outline.parts[at]
  prove every i, other in outline.parts {
    outline.label_in(labels, i) == label_at(rows, labels, other.row)
  }

  prove every i, other in outline.parts {
    (other.series == part.series) == share_a_series(scheme, rows, other.row, part.row)
  } by {
    series_agree(outline, scheme, rows, i, at)
  }

  prove every r in 0..part.row {
    if share_a_series(scheme, rows, r, part.row) {
      outline.find(rows[r].id) is some(i) and i < at and outline.parts[i].row == r
    }
  }
}

pub proof fn series_agree(outline: Outline, scheme: Scheme, rows: [Row], i: Int, j: Int) {
  require outline.describes(scheme, rows), 0 <= i < outline.parts.size, 0 <= j < outline.parts.size

  claim (outline.parts[i].series == outline.parts[j].series)
    == share_a_series(scheme, rows, outline.parts[i].row, outline.parts[j].row)
}
