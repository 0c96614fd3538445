// Exact decimal numbers. The digits stay characters from input to output, so there's no limit on
// how many there are, and nothing passes through binary floating point.
part proofs/decimal, proofs/rounded

pub const digit_set = ascii_set("0123456789")

// An exponent as a file or a format gives it. No real machine has come near this range.
pub type Exponent = Int where -999_999_999 <= it <= 999_999_999

// The number `digits` × 10^`exponent`. Trailing zeros are kept, so 1.50 stays 1.50, and so is the
// sign of a zero. There are no leading zeros, so a zero has no digits.
pub type Decimal {
  pub readonly is_negative: Bool,
  pub readonly digits: List<u8>,
  pub readonly exponent: Int,
}
  claim @digits.all(c => c.is_digit()) and @digits.first() != '0'
  claim @exponent.abs() <= 1 << 57

Decimal is Equal

// A number as it's written, before a format gives it a meaning. `fraction` is none if there's no
// decimal point.
pub type Numeral {
  pub readonly is_negative: Bool,
  pub readonly whole: [u8],
  pub readonly fraction: [u8]?,
  pub readonly exponent: Exponent?,
}
  claim @whole.all(c => c.is_digit()) and (@fraction else []).all(c => c.is_digit())

spec fn mantissa(numeral: Numeral) -> [u8] {
  if numeral.fraction is some(fraction) { numeral.whole + ['.'] + fraction } else { numeral.whole }
}

// One digit or more, with at most one point.
spec fn is_mantissa(text: [u8]) -> Bool {
  text.any(c => c.is_digit())
    and every at, c in text { c.is_digit() or (c == '.' and not text[..at].has('.')) }
}

// Returns the power of ten that an exponent such as E5, d-05 or +100 stands for.
spec fn written_power(text: [u8]) -> Int? {
  first = try text.first()
  if first is '+' | '-' { return parsed_int(text) }
  if first.upper_ascii() is 'E' | 'D' | 'Q' { parsed_int(text[1..]) } else { none }
}

// Returns the digit that's worth 10^`power`, if the last of `digits` is worth 10^`exponent`.
spec fn digit_worth(power: Int, digits: [u8], exponent: Int) -> u8 {
  digits.get(digits.size - 1 - (power - exponent)) else '0'
}

fn without_sign(text: [u8]) -> [u8] {
  claim result == (text.strip_prefix("+") else text.strip_prefix("-") else text)

  if text.first() is some('+' | '-') { text[1..] } else { text }
}

// Fortran's exponent is E, D or Q with an optional sign, or a sign alone, as in 1.5-100.
fn parse_exponent(text: [u8]) -> Exponent? {
  signed = match try text.first() {
    'E' | 'e' | 'D' | 'd' | 'Q' | 'q' => text[1..]
    '+' | '-' => text
    else => return none
  }

  Exponent.of(try signed.to_int())
}

// Parses a number that has no blanks in it or around it.
pub fn Numeral.parse(text: [u8]) -> Numeral? {
  // Asterisks, with which Fortran fills a field that overflowed, are never a number.
  claim if text.all(c => c == '*') { result is none }

  // The parts are the text's own digits, in order, up to the exponent or the end.
  claim if result is some(numeral) { without_sign(text).starts_with(mantissa(numeral)) }
  claim if result is some(numeral) {
    (numeral.exponent is none) == (without_sign(text).size == mantissa(numeral).size)
  }

  claim if result is some(numeral) { numeral.is_negative == (text[0] == '-') }
  claim if result is some(numeral) { numeral.whole.size + (numeral.fraction else []).size > 0 }

  // The exponent is all the rest of the text.
  claim if result is some(numeral) and numeral.exponent is some(power) {
    written_power(without_sign(text)[mantissa(numeral).size..]) is some(written)
      and written == power
  }

  // Every number is accepted, if its exponent has at most nine digits.
  claim every size in 0..=without_sign(text).size {
    rest = without_sign(text)[size..]
    if is_mantissa(without_sign(text)[..size])
        and (rest.is_empty()
          or (written_power(rest) is some(power) and power.abs() < 1_000_000_000)) {
      result is not none
    }
  }

  unsigned = without_sign(text)
  point = unsigned.skip(0, digit_set)
  has_point = unsigned.get(point) == '.'
  end = if has_point { unsigned.skip(point + 1, digit_set) } else { point }
  if end == (if has_point { 1 } else { 0 }) { return none }

  Numeral {
    is_negative: text.first() == '-',
    whole: unsigned[..point],
    fraction: if has_point { unsigned[point + 1..end] } else { none },
    exponent: if end < unsigned.size { try parse_exponent(unsigned[end..]) } else { none },
  }
}

pub fn Numeral.is_integer(self) -> Bool { @fraction is none and @exponent is none }

// Returns the value under a descriptor such as F5.2, which has 2 `implied_places`, after a scale
// factor such as 1P. A written point overrides the first, and a written exponent the second.
pub fn Numeral.value(self, implied_places: Size = 0, scale: Exponent = 0) -> Decimal {
  // Every written digit is carried, at the place that the point gives it, and none is added.
  claim every power: Int {
    digit_worth(power + (@exponent else -scale), result.digits, result.exponent)
      == match @fraction {
        none => digit_worth(power, @whole, -implied_places)
        some(fraction) if power < 0 => fraction.get(-1 - power) else '0'
        some(_) => digit_worth(power, @whole, 0)
      }
  }

  claim result.is_negative == @is_negative

  // It's known to the last digit that was written, so no trailing zero is lost or made up.
  claim result.exponent == (@exponent else -scale) - (@fraction?.size else implied_places)

  var digits = copy @whole, places = implied_places
  if @fraction is some(fraction) {
    digits.extend(fraction)
    places = fraction.size
  }

  digits.remove_range(0, digits.skip(0, "0"))
  Decimal { is_negative: @is_negative, digits, exponent: (@exponent else -scale) - places }
}

// Parses a number as a modern program writes it. Nothing is implied, and an exponent needs its E,
// so 1950-01 isn't a number.
pub fn Decimal.parse(text: [u8]) -> Decimal? {
  claim if result is some(number) {
    Numeral.parse(text) is some(numeral) and number == numeral.value(0, 0)
  }

  claim (result is not none)
    == (Numeral.parse(text) is some(numeral)
      and (numeral.exponent is none or text.any(c => c is 'E' | 'e')))

  numeral = try Numeral.parse(text)
  if numeral.exponent is none or text.has('E') or text.has('e') { numeral.value() } else { none }
}

// Returns how many digits stand before the point. It's negative if zeros follow the point.
pub fn Decimal.magnitude(self) -> Int { @digits.size + @exponent }

// Returns the digits without their trailing zeros.
pub fn Decimal.significant(self) -> [u8] {
  claim result.size <= @digits.size and result == @digits[..result.size] and result.last() != '0'
  claim every at in result.size..@digits.size { @digits[at] == '0' }

  var end = @digits.size
  while end > 0 and @digits[end - 1] == '0' { end -= 1 }
  @digits[..end]
}

spec fn Decimal.digit(self, power: Int) -> u8 { digit_worth(power, @digits, @exponent) }

spec fn has_same_digits(a: Decimal, b: Decimal) -> Bool {
  every power: Int { a.digit(power) == b.digit(power) }
}

// Returns the digit that's worth 10^`power`.
pub fn Decimal.digit_for(self, power: Int) -> u8 {
  claim result == @digit(power)

  if @exponent <= power < @magnitude() { @digits[@magnitude() - 1 - power] } else { '0' }
}

// 1.5 is the same as 1.50 and 15E-1, but -0 isn't the same as 0.
pub fn Decimal.is_same_as(self, other: Decimal) -> Bool {
  claim result == (@is_negative == other.is_negative and has_same_digits(self, other))

  (mine, theirs) = (@significant(), other.significant())

  @is_negative == other.is_negative
    and mine == theirs
    and (@digits.is_empty() or @magnitude() == other.magnitude())
}

// Returns the digits of the next whole number.
fn plus_one(digits: [u8]) -> List<u8> {
  proved require digits.all(c => c.is_digit())

  claim value_of_digits(result, 10) == value_of_digits(digits, 10) + 1
  claim result.all(c => c.is_digit()) and (result.first() != '0' or digits.first() == '0')

  var sum = copy digits.trim_end_chars("9")
  nines = digits.size - sum.size
  if sum.is_empty() { sum.push('1') } else { sum[sum.size - 1] += 1 }
  spec raised = sum
  sum.grow_by(nines, '0')
  prove digits == digits[..digits.size - nines] + repeated_byte('9', nines)
  proof carries(digits[..digits.size - nines], raised, nines)
  sum
}

spec fn ten_to(power: Int) -> Int {
  claim result >= 1

  if power <= 0 { 1 } else { 10 * ten_to(power - 1) }
}

// Whether it has no digits below the one that's worth 10^`power`, but zeros.
pub spec fn Decimal.is_multiple_of_ten_to(self, power: Int) -> Bool {
  every lower: Int { lower >= power or @digit(lower) == '0' }
}

// Whether `rounded` is a whole number of units of 10^`power`, and is less than half a unit nearer
// to zero than `number` is, or at most half a unit further. Both are counted in `number`'s last
// digit.
pub spec fn is_nearest(rounded: Decimal, number: Decimal, power: Int) -> Bool {
  unit = ten_to(power - number.exponent)
  moved = value_of_digits(rounded.digits, 10) * unit - value_of_digits(number.digits, 10)

  rounded.exponent == power
    and power > number.exponent
    and -unit < 2 * moved <= unit
    and rounded.is_negative == (number.is_negative and not rounded.digits.is_empty())
}

// Returns the nearest multiple of 10^`power`, or none if the number is one already. A tie goes away
// from zero, and a zero gets no minus sign.
pub fn Decimal.rounded_at(self, power: Int) -> Decimal? {
  require power.abs() <= 1 << 57

  claim (result is none) == @is_multiple_of_ten_to(power)
  claim if result is some(rounded) { is_nearest(rounded, self, power) }

  kept = max(@magnitude() - power, 0)
  if @significant().size <= kept { return none }

  digits = if @digit_for(power - 1) >= '5' {
    plus_one(@digits[..kept])
  } else {
    copy @digits[..kept]
  }

  proof next_digit_decides(@digits, power - @exponent)
  Decimal { is_negative: @is_negative and not digits.is_empty(), digits, exponent: power }
}

// Whether any program would take the cell for this number, known to the same last digit. A cell is
// an optional minus, digits with an optional point, and then an optional exponent after an E.
pub spec fn spells(cell: [u8], number: Decimal) -> Bool {
  (before, after) = (cell.strip_prefix("-") else cell).cut('E')
  (whole, fraction) = before.cut('.')
  digits = whole + (fraction else [])
  power = parsed_int(after else "0") else return false

  cell.starts_with("-") == number.is_negative
    and whole.size > 0
    and digits.trim_start_chars("0") == number.digits
    and power - (fraction else []).size == number.exponent
}

// Past this many zeros after the point, a number is easier to read with an exponent.
const max_leading_zeros = 12

// Returns the number for a CSV cell. It has an exponent if it's tiny, or if it would otherwise need
// trailing zeros that were never measured.
pub fn Decimal.text(self) -> Text {
  claim spells(result.bytes, self)

  // Without an exponent, the cell has each digit at its place, down to the last one measured.
  claim if -max_leading_zeros <= @exponent <= 0 {
    sign = if @is_negative { 1 } else { 0 }
    point = sign + max(@magnitude(), 1)
    (not @is_negative or result[0] == '-')
      and result.size == (if @exponent == 0 { point } else { point + 1 - @exponent })
      and (@exponent == 0 or result[point] == '.')
      and every at in sign..point { result[at] == @digit(point - 1 - at) }
      and every at in point + 1..result.size { result[at] == @digit(point - at) }
  }

  var out = List<u8>()
  if @is_negative { out.push('-') }
  digits: [u8] = if @digits.is_empty() { "0" } else { @digits }
  point = digits.size + @exponent
  if @exponent > 0 or point < -max_leading_zeros {
    out.push(digits[0])
    if digits.size > 1 { out.push('.') }
    out.extend(digits[1..])
    out.extend(if point > 0 { "E+{point - 1}" } else { "E{point - 1}" })
  } else if point <= 0 {
    out.extend("0.")
    out.grow_by(-point, '0')
    out.extend(digits)
  } else {
    out.extend(digits[..point])
    if point < digits.size { out.push('.') }
    out.extend(digits[point..])
  }

  spec has_exponent = @exponent > 0 or point < -max_leading_zeros
  spec padded = if has_exponent or point > 0 {
    digits
  } else {
    repeated_byte('0', 1 - point) + digits
  }

  spec split = if has_exponent { 1 } else { max(point, 1) }
  spec power = if has_exponent { power_text(point - 1) } else { [] }
  prove out == joined(@is_negative, padded[..split], padded[split..], power)
  prove (padded[..split] + padded[split..]).trim_start_chars("0") == @digits
  proof parts_spell(self, padded[..split], padded[split..], power)
  out.into_text() else panic("a number's digits are ASCII")
}

pub proof fn written_point_overrides_implied(numeral: Numeral, places: Size, scale: Exponent) {
  require numeral.fraction is not none

  claim numeral.value(places, scale) == numeral.value(0, scale)
}
