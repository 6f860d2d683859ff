// Writes numbers as text, such as 4A, iv or Bc, and reads them back.
//
// A suffix is always in the other case than its numeral. Otherwise "II" could be 2, or 1 with the
// ninth suffix. So each number is first written with a lower-case numeral and an upper-case suffix,
// and the capital styles then swap the cases.

import ./number { Number, Whole, is_suffix }

part spec/spelling, proofs/style

pub type Style = arabic | lower_letters | upper_letters | lower_roman | upper_roman

internal fn Style.write(self, number: Number) -> Text {
  claim result == @spelling(number)
  claim stands_for(self, result.bytes, number)

  numeral = write_whole(self, number.whole)
  suffix = number.suffix.map(digit => if digit == 0 { u8('Z') } else { 'A' + digit - 1 })
  bytes = numeral + suffix
  cased = if @is_capital() { bytes.map(swap_case) } else { bytes }
  proof spelling_reads_back(self, number)
  cased.into_text() else panic("numerals and suffixes are ASCII")
}

// Returns none unless the text is exactly what `write` gives, so "04" and "iiii" aren't numbers.
internal fn Style.read(self, text: Str) -> Number? {
  claim if result is some(number) { @write(number) == text }
  claim every number: Number {
    if @spelling(number) == text { result == number }
  }

  prove every number: Number { stands_for(self, @spelling(number), number) } by {
    spelling_reads_back(self, number)
  }

  prove every number: Number { is_numeral(self, numeral_of(self, number.whole)) } by {
    numeral_reads_back(self, number.whole)
  }

  prove every number: Number {
    if @spelling(number) == text {
      numeral_in(self, text.bytes) == numeral_of(self, number.whole)
    }
  } by {
    spelling_reads_back(self, number)
  }

  bytes = if @is_capital() { text.bytes.map(swap_case) } else { copy text.bytes }
  end = bytes.find_where(byte => byte is 'A'..='Z') else bytes.size
  whole = try read_whole(self, bytes[..end])
  suffix = bytes[end..].map(suffix_digit)
  if not is_suffix(suffix) or (whole == 0 and suffix.is_empty()) { return none }

  number = Number { whole, suffix }
  if @write(number) == text { number } else { none }
}

fn Style.is_capital(self) -> Bool { self is :upper_letters | :upper_roman }

fn swap_case(byte: u8) -> u8 {
  claim result.lower_ascii() == byte.lower_ascii() and (result != byte) == byte.is_letter()

  match byte {
    'a'..='z' => byte - 32
    'A'..='Z' => byte + 32
    else => byte
  }
}

// Any other byte is read as a 0. It's then written back as Z, so `read` refuses it.
fn suffix_digit(letter: u8) -> u8 {
  if letter is 'A'..='Y' { letter - 'A' + 1 } else { 0 }
}

// Letters and Roman numerals have no zero, so they borrow the digit.
fn write_whole(style: Style, whole: Whole) -> List<u8> {
  claim result.all(byte => byte is '0'..='9' | 'a'..='z')
  claim result == numeral_of(style, whole)
  claim value(style, result) == whole

  if whole == 0 { return ['0'] }
  match style {
    :arabic => copy "{whole}".bytes
    :lower_letters | :upper_letters => write_letters(whole)
    :lower_roman | :upper_roman => write_roman(whole)
  }
}

fn read_whole(style: Style, numeral: [u8]) -> Whole? {
  claim if is_numeral(style, numeral) and 0 <= value(style, numeral) <= Int.max_value() {
    result == value(style, numeral)
  }

  if numeral == "0".bytes { return 0 }
  match style {
    :arabic => Whole.of(try numeral.to_int())
    :lower_letters | :upper_letters => read_letters(numeral)
    :lower_roman | :upper_roman => read_roman(numeral)
  }
}

// After z come aa, ab and so on, as in a spreadsheet's columns.
fn write_letters(whole: Whole) -> List<u8> {
  claim result.all(byte => byte is 'a'..='z')
  claim result == letters_of(whole)
  claim letters_value(result) == whole
  claim terminates

  var numeral = List<u8>(), rest = whole
  while rest > 0 {
    invariant letters_of(rest) + numeral == letters_of(whole)

    numeral.insert(0, 'a' + u8((rest - 1) % 26))
    rest = (rest - 1) / 26
  }

  numeral
}

fn read_letters(numeral: [u8]) -> Whole? {
  claim if numeral.all(byte => byte is 'a'..='z') and letters_value(numeral) <= Int.max_value() {
    result == letters_value(numeral)
  }

  var whole: Whole = 0
  for letter in numeral {
    if letter is not 'a'..='z' { return none }
    whole = try (try whole.checked_mul(26)).checked_add(Int(letter - 'a') + 1)
  }

  whole
}

table roman_worth(letter: u8) -> Int {
  'i'  => 1
  'v'  => 5
  'x'  => 10
  'l'  => 50
  'c'  => 100
  'd'  => 500
  'm'  => 1000
  else => 0
}

// Each letter but i, and the one that may stand before it to be subtracted, as in "cm".
const roman_pairs: [(u8, u8); 6] = [
  ('c', 'm'),
  ('c', 'd'),
  ('x', 'c'),
  ('x', 'l'),
  ('i', 'x'),
  ('i', 'v'),
]

// There's no larger letter than m, so 4000 is mmmm.
fn write_roman(whole: Whole) -> List<u8> {
  claim result.all(byte => byte is 'a'..='z')
  claim result == roman_of(whole)
  claim roman_value(result) == whole

  var numeral = List<u8>(), rest = whole
  for at, (small, large) in roman_pairs {
    invariant numeral + roman_of(rest) == roman_of(whole)
    invariant at == 0
      or rest < roman_worth(roman_pairs[at - 1].1) - roman_worth(roman_pairs[at - 1].0)
    invariant numeral.all(byte => byte is 'a'..='z') and roman_value(numeral) + rest == whole

    while rest >= roman_worth(large) {
      invariant numeral.all(byte => byte is 'a'..='z') and roman_value(numeral) + rest == whole
      invariant numeral + roman_of(rest) == roman_of(whole)
      invariant at == 0
        or rest < roman_worth(roman_pairs[at - 1].1) - roman_worth(roman_pairs[at - 1].0)
      invariant if numeral.last() is some(last) { roman_worth(last) >= roman_worth(large) }

      numeral.push(large)
      rest -= roman_worth(large)
    }

    if rest >= roman_worth(large) - roman_worth(small) {
      numeral.push(small)
      numeral.push(large)
      rest -= roman_worth(large) - roman_worth(small)
    }
  }

  while rest > 0 {
    invariant numeral + roman_of(rest) == roman_of(whole) and rest < 4
    invariant numeral.all(byte => byte is 'a'..='z') and roman_value(numeral) + rest == whole

    numeral.push('i')
    rest -= 1
  }

  numeral
}

fn read_roman(numeral: [u8]) -> Whole? {
  claim if roman_value(numeral) >= 0 { result == roman_value(numeral) }

  var whole = 0
  for at, letter in numeral {
    invariant whole
      == roman_value(numeral[..at])
        - if 0 < at < numeral.size and roman_worth(numeral[at - 1]) < roman_worth(numeral[at]) {
          2 * roman_worth(numeral[at - 1])
        } else {
          0
        }

    worth = roman_worth(letter)
    is_subtracted = numeral.get(at + 1) is some(next) and worth < roman_worth(next)
    whole += if is_subtracted { -worth } else { worth }
  }

  Whole.of(whole)
}
