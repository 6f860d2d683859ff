// Every number's spelling reads back as that number.

part of style

pub proof fn spelling_reads_back(style: Style, number: Number) {
  claim stands_for(style, style.spelling(number), number)
  claim numeral_in(style, style.spelling(number)) == numeral_of(style, number.whole)
  claim style.spelling(number).size > 0
  claim every byte in style.spelling(number) { byte is '0'..='9' | 'a'..='z' | 'A'..='Z' }

  numeral_reads_back(style, number.whole)
}

proof fn numeral_reads_back(style: Style, whole: Whole) {
  claim value(style, numeral_of(style, whole)) == whole
    and is_numeral(style, numeral_of(style, whole))
  claim numeral_of(style, whole).size > 0
  claim numeral_of(style, whole).all(byte => byte is '0'..='9' | 'a'..='z')

  roman_reads_back([], whole)
}

proof fn roman_reads_back(front: [u8], whole: Int) {
  require whole >= 0
  require whole == 0
    or front.size == 0
    or roman_worth(front[front.size - 1])
      >= roman_worth(roman_start(whole).0[roman_start(whole).0.size - 1])
  decreases whole

  claim roman_value(front + roman_of(whole)) == roman_value(front) + whole

  if whole > 0 {
    (letters, worth) = roman_start(whole)
    prove roman_value(front + [letters[0]]) == roman_value(front) + roman_worth(letters[0])
    prove roman_value(front + letters) == roman_value(front) + worth
    roman_reads_back(front + letters, whole - worth)
  }
}

spec fn numeral_in(style: Style, text: [u8]) -> [u8] {
  bytes = if style.is_capital() { text.map(swap_case) } else { text }
  bytes[..bytes.find_where(byte => byte is 'A'..='Z') else bytes.size]
}

spec fn is_numeral(style: Style, numeral: [u8]) -> Bool {
  numeral == ['0']
    or if style == :arabic {
      parsed_int(numeral) is not none
    } else {
      numeral.all(byte => byte is 'a'..='z')
    }
}
