fn written(style: Style, wholes: [Int]) -> Text {
  wholes.map(whole => style.write(Number { whole })).join(" ")
}

expect written(:arabic, [1, 10, 2027]) == "1 10 2027"
expect written(:lower_letters, [1, 26, 27, 52, 702, 703]) == "a z aa az zz aaa"
expect written(:upper_letters, [2, 28]) == "B AB"
expect written(:lower_roman, [1, 3, 4, 9, 14, 40, 49, 90]) == "i iii iv ix xiv xl xlix xc"
expect written(:upper_roman, [444, 1999, 3888, 4000]) == "CDXLIV MCMXCIX MMMDCCCLXXXVIII MMMM"

test "a suffix is in the other case than its numeral" {
  number = Number { whole: 4, suffix: [0, 1] }
  expect Style.all.map(style => style.write(number)).join(" ") == "4ZA dZA Dza ivZA IVza"
}

test "every style writes the numbers before 1 with a zero" {
  number = Number { whole: 0, suffix: [2] }
  expect Style.all.map(style => style.write(number)).join(" ") == "0B 0B 0b 0B 0b"
}

test "what's written is read back" {
  style = each(Style.all)
  for whole in 0..4200 {
    suffixed = Number { whole, suffix: [u8(whole % 26), u8(whole % 25 + 1)] }
    expect style.read(style.write(suffixed)) == suffixed
    expect style.read(style.write(Number { whole: whole + 1 })) == Number { whole: whole + 1 }
  }
}

test "the largest number is read, and a larger one isn't" {
  style: Style = each(:arabic, :lower_letters)
  largest = Number { whole: Int.max_value() }
  expect style.read(style.write(largest)) == largest
  expect style.read(style.write(largest) + style.write(Number { whole: 1 })) is none
}

test "other spellings are refused" {
  expect Style.arabic.read(each("", "0", "04", "+4", "-4", "4a", "4Z", "4A1", "A", "4 ", "4É"))
    is none
  expect Style.lower_roman.read(each("", "iiii", "ic", "vx", "IV", "4", "ivq")) is none
  expect Style.upper_letters.read(each("", "a", "1", "AaA", "Az")) is none
}

test "any text can be tried" (style: Style, text: Text) {
  if style.read(text) is some(number) { expect style.write(number) == text }
}
