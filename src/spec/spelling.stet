// What each style's numbers look like, and what they're worth. Only the proofs use these.

part of style

internal spec fn Style.spelling(self, number: Number) -> [u8] {
  suffix = number.suffix.map(digit => if 1 <= digit <= 25 { 'A' + digit - 1 } else { u8('Z') })
  bytes = numeral_of(self, number.whole) + suffix
  if self is :upper_letters | :upper_roman { bytes.map(swap_case) } else { bytes }
}

spec fn numeral_of(style: Style, whole: Int) -> [u8] {
  if whole <= 0 { return ['0'] }
  match style {
    :arabic => signed_decimal(whole)
    :lower_letters | :upper_letters => letters_of(whole)
    :lower_roman | :upper_roman => roman_of(whole)
  }
}

spec fn letters_of(whole: Int) -> [u8] {
  claim result.all(byte => byte is 'a'..='z')
  claim if whole >= 0 { letters_value(result) == whole }

  if whole <= 0 { [] } else { letters_of((whole - 1) / 26) + ['a' + u8((whole - 1) % 26)] }
}

spec fn roman_of(whole: Int) -> [u8] {
  claim result.all(byte => byte is 'a'..='z')

  if whole <= 0 { return [] }
  roman_start(whole).0 + roman_of(whole - roman_start(whole).1)
}

// The letters that a Roman numeral starts with, and what they're worth.
spec fn roman_start(whole: Int) -> ([u8], Int) {
  match whole {
    ..=3 => (['i'], 1)
    4 => (['i', 'v'], 4)
    5..=8 => (['v'], 5)
    9 => (['i', 'x'], 9)
    10..=39 => (['x'], 10)
    40..=49 => (['x', 'l'], 40)
    50..=89 => (['l'], 50)
    90..=99 => (['x', 'c'], 90)
    100..=399 => (['c'], 100)
    400..=499 => (['c', 'd'], 400)
    500..=899 => (['d'], 500)
    900..=999 => (['c', 'm'], 900)
    else => (['m'], 1000)
  }
}

// How a reader takes a written number.
pub spec fn stands_for(style: Style, text: [u8], number: Number) -> Bool {
  bytes = if style.is_capital() { text.map(swap_case) } else { text }
  end = bytes.find_where(byte => byte is 'A'..='Z') else bytes.size
  value(style, bytes[..end]) == number.whole and bytes[end..].map(suffix_digit) == number.suffix
}

spec fn value(style: Style, numeral: [u8]) -> Int {
  if numeral == ['0'] { return 0 }
  match style {
    :arabic => parsed_int(numeral) else 0
    :lower_letters | :upper_letters => letters_value(numeral)
    :lower_roman | :upper_roman => roman_value(numeral)
  }
}

spec fn letters_value(numeral: [u8]) -> Int {
  last = numeral.last() else return 0
  letters_value(numeral[..numeral.size - 1]) * 26 + last - 'a' + 1
}

// A letter that turns out to stand before a larger one was added, so it's taken off twice.
spec fn roman_value(numeral: [u8]) -> Int {
  last = numeral.last() else return 0
  front = numeral[..numeral.size - 1]
  before = if front.last() is some(letter) { roman_worth(letter) } else { 0 }
  roman_value(front) + roman_worth(last) - if before < roman_worth(last) { 2 * before } else { 0 }
}
