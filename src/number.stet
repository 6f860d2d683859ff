// A node's place in its series, such as 4 or 4A, apart from how it's written.
//
// A suffix is a fraction in base 26, so there's always another number between any two. Its digits
// 1 to 25 are written A to Y, and 0 is written Z, which gives the order that statutes use:
// 4, 4ZA, 4A, 4AA, 4B, 5.

pub const last_digit: u8 = 25

pub type Whole = Int where it >= 0

// Zero only appears with a suffix, for a node that has to go before a frozen 1.
pub data Number { whole: Whole, suffix: List<u8> = [] }
  where is_suffix(suffix) and (whole > 0 or not suffix.is_empty())

Number is Ordered

// A suffix can't end in 0, because nothing would fit between it and the same suffix without the 0.
pub fn is_suffix(digits: [u8]) -> Bool {
  digits.all(digit => digit <= last_digit) and digits.last() != 0
}

// Returns the number for a new node, given the one before it and the next one that's frozen. It's
// the next whole number if that's free, and otherwise has a suffix.
pub fn between(previous: Number?, ceiling: Number?) -> Number {
  require if previous is some(low) and ceiling is some(high) { low < high }

  claim if previous is some(low) { low < result }
  claim if ceiling is some(high) { result < high }
  claim if ceiling is none and (previous?.whole else 0) < Int.max_value() {
    result.whole == (previous?.whole else 0) + 1 and result.suffix.is_empty()
  }

  whole = previous?.whole else 0
  if whole < Int.max_value() {
    next = Number { whole: whole + 1 }
    if ceiling is not some(high) or next < high { return next }
  }

  suffix = previous?.suffix else []
  if ceiling is some(high) and high.whole == whole {
    return Number { whole, suffix: suffix_between(suffix, high.suffix) }
  }

  Number { whole, suffix: suffix_after(suffix) }
}

fn suffix_between(low: [u8], high: [u8]) -> List<u8> {
  require is_suffix(low) and is_suffix(high) and low < high

  claim is_suffix(result) and low < result and result < high

  // As in any fraction, the digits past the end of low are zeros.
  var at = 0
  while (low.get(at) else 0) == high[at] {
    invariant at < high.size and every i in 0..at { (low.get(i) else 0) == high[i] }

    // They can't agree on high's last digit too, since it isn't 0, and low would start with high.
    prove at + 1 < high.size by {
      if at + 1 == high.size { prove low[..high.size] == high }
    }

    at += 1
  }

  digit = low.get(at) else 0
  spec common = min(at, low.size)
  proof less_past(low, high, common)
  raised = high[..at] + [digit + 1]
  if raised < high { return raised }

  longer = high[..at] + [digit] + suffix_after(low[min(at + 1, low.size)..])
  proof less_past(low, longer, min(at + 1, low.size))
  proof less_past(longer, high, at)
  longer
}

// Counts A to Y, and then YA to YY. From there, each leading Y makes room for one more letter at
// the end (YYA, YYAA, YYAB), so that a run of n new nodes needs only about log n letters.
fn suffix_after(suffix: [u8]) -> List<u8> {
  require is_suffix(suffix)

  claim is_suffix(result) and suffix < result

  leading = suffix.find_where(digit => digit < last_digit) else suffix.size
  width = max(1, 2 * leading)
  if suffix.size < width { return suffix + [1] }

  at = suffix[..width].find_last_where(digit => digit < last_digit)
    else panic("the leading Ys end within the width")
  suffix[..at] + [suffix[at] + 1]
}
