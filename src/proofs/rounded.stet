// Why one digit is enough to find the nearest number, and why a carry adds one.
part of decimal

proof fn value_of_joined(high: [u8], low: [u8]) {
  claim value_of_digits(high + low, 10)
    == value_of_digits(high, 10) * ten_to(low.size) + value_of_digits(low, 10)

  if low.size > 0 { value_of_joined(high, low[..low.size - 1]) }
}

proof fn value_is_below(digits: [u8], places: Int) {
  require digits.all(c => c.is_digit()), digits.size <= places

  claim value_of_digits(digits, 10) < ten_to(places)

  if digits.size > 0 { value_is_below(digits[..digits.size - 1], places - 1) }
}

proof fn carries(before: [u8], after: [u8], nines: Int) {
  require nines >= 0, value_of_digits(after, 10) == value_of_digits(before, 10) + 1

  claim value_of_digits(after + repeated_byte('0', nines), 10)
    == value_of_digits(before + repeated_byte('9', nines), 10) + 1

  if nines > 0 { carries(before, after, nines - 1) }
}

// What's dropped is under one unit, and is half or more just if its first place has 5 or more.
proof fn next_digit_decides(digits: [u8], dropped: Int) {
  require digits.all(c => c.is_digit()), dropped > 0

  spec kept = max(digits.size - dropped, 0)
  spec rest = value_of_digits(digits, 10) - value_of_digits(digits[..kept], 10) * ten_to(dropped)
  claim 0 <= rest < ten_to(dropped)
  claim (2 * rest >= ten_to(dropped)) == (dropped <= digits.size and digits[kept] >= '5')

  if dropped > digits.size {
    value_is_below(digits, dropped - 1)
  } else {
    prove digits == digits[..kept + 1] + digits[kept + 1..]
    value_of_joined(digits[..kept + 1], digits[kept + 1..])

    // The later digits add up to less than one in the deciding digit's place.
    value_is_below(digits[kept + 1..], dropped - 1)
  }
}
