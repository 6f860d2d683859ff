fn at(whole: Whole, suffix: [u8] = []) -> Number { Number { whole, suffix } }

test "a whole number is used if one is free" {
  expect between(none, none) == at(1)
  expect between(at(4, [2]), none) == at(5)
  expect between(at(4), at(6)) == at(5)
  expect between(at(4), at(5, [1])) == at(5)
}

test "a suffix fits between neighbors, however close they are" {
  expect between(at(4), at(5)) == at(4, [1])
  expect between(at(4, [1]), at(5)) == at(4, [2])
  expect between(at(4, [1]), at(4, [3])) == at(4, [2])
  expect between(at(4, [1]), at(4, [2])) == at(4, [1, 1])
  expect between(at(4), at(4, [1])) == at(4, [0, 1])
  expect between(at(4), at(4, [0, 1])) == at(4, [0, 0, 1])
  expect between(at(4, [1, 25]), at(4, [2])) == at(4, [1, 25, 1])
  expect between(none, at(1)) == at(0, [1])
  expect between(none, at(0, [1])) == at(0, [0, 1])
}

test "the largest whole number is followed by a suffix" {
  expect between(at(Int.max_value()), none) == at(Int.max_value(), [1])
}

test "a long run of new nodes keeps its suffixes short" {
  var number = at(4)
  for _ in 0..10_000 {
    next = between(number, at(5))
    expect number < next and next < at(5) and next.suffix.size <= 6
    number = next
  }
}

test "wherever nodes are inserted, they stay in order" (places: List<u8>) {
  var numbers = [at(1), at(2)].list()
  for place in places {
    index = Int(place) % (numbers.size + 1)
    numbers.insert(index, between(numbers.get(index - 1), numbers.get(index)))
  }

  for index in 1..numbers.size { expect numbers[index - 1] < numbers[index] }
}
