fn slot(counter: Size, frozen: Int? = none) -> Slot {
  Slot { series: Series { counter, scope: none }, frozen: frozen.map(whole => Number { whole }) }
}

fn plain(whole: Int) -> Number { Number { whole } }

test "interleaved series each count from 1" {
  expect assign([slot(0), slot(1), slot(0), slot(1)]) == [1, 1, 2, 2].map(whole => plain(whole))
}

test "new slots take the free whole numbers, and then suffixes" {
  numbers = assign([slot(0, 4), slot(0), slot(1, 1), slot(0), slot(0, 6), slot(0)])
  expect numbers
    == [plain(4), plain(5), plain(1), Number { whole: 5, suffix: [1] }, plain(6), plain(7)]
}

test "frozen numbers that repeat or decrease are refused" {
  slots = [slot(0, 2), slot(1, 1), slot(0), slot(0, each(1, 2))]
  expect assign(slots) fails Clash { earlier: 0, later: 3 }
}
