// Gives out the numbers of a document's series, around those that are frozen.

import ./number { Number, between }

// The nodes that one counter numbers between two restarts. The scope is the position of the node
// that restarted it, or none for the document itself.
pub data Series { counter: Size, scope: Size? }

// A node that's waiting for its number.
pub data Slot { series: Series, frozen: Number? = none }

// The positions of two slots in one series, whose frozen numbers are equal or decrease.
pub data Clash { earlier: Size, later: Size }

pub spec fn clashes(slots: [Slot], earlier: Int, later: Int) -> Bool {
  0 <= earlier < later < slots.size
    and slots[earlier].series == slots[later].series
    and slots[earlier].frozen is some(first)
    and slots[later].frozen is some(second)
    and not first < second
}

// Whether a node has the whole number after that of the last one in its series, or else 1.
pub spec fn counts_on(series: [Series], numbers: [Number], at: Int) -> Bool {
  number = numbers.get(at) else return false
  own = series.get(at) else return false
  last = series[..at].find_last_where(earlier => earlier == own)
  number.suffix.size == 0 and number.whole == (numbers.get(last else -1)?.whole else 0) + 1
}

// Returns a number for each slot. The slots are in reading order, with their series interleaved.
pub fn assign(slots: [Slot]) -> List<Number> fails Clash {
  claim never panics
  claim if fails Clash { earlier, later } { clashes(slots, earlier, later) }
  claim if succeeds { result.size == slots.size }
  claim if succeeds {
    every i, slot in slots {
      if slot.frozen is some(kept) { result[i] == kept }
    }
  }

  claim if succeeds {
    every j in 0..slots.size {
      every i in 0..j {
        if slots[i].series == slots[j].series { result[i] < result[j] }
      }
    }
  }

  spec each_series = slots.map(slot => slot.series)
  spec is_fresh = every slot in slots { slot.frozen is none }
  claim if succeeds and is_fresh {
    every i in 0..slots.size { counts_on(each_series, result, i) }
  }

  ceilings = next_frozen(slots)
  var numbers = List<Number>(), latest = Map<Series, Size>()
  for at, slot in slots {
    invariant numbers.size == at
    invariant every series, i in latest { i < at and slots[i].series == series }
    invariant every i in 0..at {
      latest.get(slots[i].series) is some(last) and (i == last or numbers[i] < numbers[last])
    }

    invariant every i in 0..at {
      if slots[i].frozen is some(kept) { numbers[i] == kept }
    }

    invariant every i in 0..at {
      every j in i + 1..slots.size {
        if slots[i].series == slots[j].series and slots[j].frozen is some(kept) {
          numbers[i] < kept
        }
      }
    }

    invariant every j in 0..at {
      every i in 0..j {
        if slots[i].series == slots[j].series { numbers[i] < numbers[j] }
      }
    }

    invariant every i in 0..at { latest.get(slots[i].series) is some(last) and i <= last }
    invariant if is_fresh {
      every i in 0..at {
        counts_on(each_series, numbers, i) and numbers[i].whole <= i + 1
      }
    }

    previous: Number? = if latest.get(slot.series) is some(i) { numbers[i] } else { none }
    ceiling = if ceilings[at] is some(i) { slots[i].frozen } else { none }
    numbers.push(slot.frozen else between(previous, ceiling))
    latest[slot.series] = at
  }

  numbers
}

// Returns, for each slot, the position of the next one in its series that's frozen.
fn next_frozen(slots: [Slot]) -> List<Size?> fails Clash {
  claim if fails Clash { earlier, later } { clashes(slots, earlier, later) }
  claim if succeeds {
    result.size == slots.size
      and every i in 0..slots.size { is_ceiling(slots, result[i], slots[i].series, i + 1) }
  }

  claim if succeeds {
    every i in 0..slots.size {
      every j in i + 1..slots.size { not clashes(slots, i, j) }
    }
  }

  var ceilings = List<Size?>.filled(slots.size, none), nearest = Map<Series, Size>()
  for at, slot in reverse slots {
    invariant every series: Series { is_ceiling(slots, nearest.get(series), series, at) }
    invariant every i in at..slots.size { is_ceiling(slots, ceilings[i], slots[i].series, i + 1) }
    invariant every i in at..slots.size {
      every j in i + 1..slots.size { not clashes(slots, i, j) }
    }

    ceilings[at] = nearest.get(slot.series)
    number = slot.frozen else continue
    if ceilings[at] is some(later) and slots[later].frozen is some(next) and not number < next {
      fail Clash { earlier: at, later }
    }

    nearest[slot.series] = at
  }

  ceilings
}

// Whether `found` is the first frozen slot of a series from `start` on, or none if there isn't one.
spec fn is_ceiling(slots: [Slot], found: Size?, series: Series, start: Size) -> Bool {
  (if found is some(at) {
    start <= at < slots.size and slots[at].series == series and slots[at].frozen is not none
  })
    and every i in start..slots.size {
      if slots[i].series == series and slots[i].frozen is not none { found is some(at) and at <= i }
    }
}
