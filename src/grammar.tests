expect short_labels("2.3(a)(i)").join(" ") == "2.3 (a) (i)"
expect short_labels("(2)(b)").join(" ") == "(2) (b)"
expect short_labels("4(a).1(b)").join(" ") == "4(a).1 (b)"

test "a label that reads \"of\" isn't taken for the word" {
  (front, last) = cut_last_phrase("item of of list of")
  expect front == "item of" and last == "list of"
}

test "a kind may be several words" {
  expect read_phrase("table note 3") == :labeled("table note", "3")
  expect read_phrase("this table note") == :this("table note")
  expect read_phrase("table") is none
}

test "a kind can't have the word \"of\" or \"this\", but may have those letters" {
  expect not is_citable(
    each("of", "this", "of note", "note of", "bill of sale", "this note", "note this")
  )
  expect is_citable(each("proof", "offer", "proof note", "thistle", "Of", "§"))
}
