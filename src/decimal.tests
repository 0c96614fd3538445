fn shown(text: Str, places: Size = 0, scale: Exponent = 0) -> Text? {
  (try Numeral.parse(text)).value(places, scale).text()
}

fn is_same(a: Str, b: Str) -> Bool {
  (Decimal.parse(a) else panic("a")).is_same_as(Decimal.parse(b) else panic("b"))
}

test "the point is implied unless it's written" {
  expect shown("1234", places: 2) == "12.34"
  expect shown("-5", places: 3) == "-0.005"
  expect shown("123.4", places: 2) == "123.4"
  expect shown("1234.", places: 2) == "1234"
  expect shown("+.5", places: 2) == "0.5"
  expect shown("15E2", places: 1) == "1.5E+2"
}

test "every digit is carried, with trailing zeros and the sign of a zero" {
  long = "123456789012345678901234567890.10000000000000000000000000010"
  expect shown(long) == long
  expect shown("007.50") == "7.50"
  expect shown("-0", places: 1) == "-0.0"
  expect shown("000") == "0"
}

test "each of Fortran's ways to write an exponent" {
  expect shown(each("0.125E+02", "0.125d2", "0.125+2", "1.25Q+001", "1250.-2")) is some(text)
    and is_same(text, "12.5")
  expect shown("0.12E+06") == "1.2E+5"
  expect shown("0.120-100") == "1.20E-101"
  expect shown("1E999999999") == "1E+999999999"
}

test "a scale factor applies unless there's an exponent" {
  expect shown("12.5", scale: 1) == "1.25"
  expect shown("125", places: 1, scale: -2) == "1.25E+3"
  expect shown("12.5E0", scale: 1) == "12.5"
}

test "what isn't a number is refused" {
  expect shown(each("", "-", ".", "+.", "E5", "1E", "1E+", "1.2.3", "1,5", "--1", "1*")) is none
  expect shown(each("NaN", "1E1.5", "1E+-2", "1E1_0", "1E1000000000", "1 2")) is none
}

test "a modern number has no other exponent than E" {
  expect Decimal.parse(each("1950-01", "1D2")) is none
}

test "numbers are compared by value" {
  expect is_same("1.5", each("1.50", "15E-1", "+01.5"))
  expect not is_same("1.5", each("15", "-1.5", "1.51", "0.15", "0"))
  expect is_same("0", "0.00E7")
  expect not is_same("0", "-0")
}

test "a number's text reads back with the same digits" (n: Int, exponent: i8) {
  number = Decimal.parse("{n}E{exponent}") else panic("it's a number")
  expect Decimal.parse(number.text()) == number
}

test "a cell has an exponent only for zeros that weren't measured, or too many that were" {
  expect shown("1", places: 13) == "0.0000000000001"
  expect shown("10", places: 15) == "1.0E-14"
  expect shown("1234567890123450", places: 15) == "1.234567890123450"
  expect shown("-0", places: 20) == "-0E-20"
  expect shown("0E1") == "0E+1"
  expect shown("100E999999999") == "1.00E+1000000001"
}

fn rounded(text: Str, power: Int) -> Text? {
  (try (Decimal.parse(text) else panic("not a number")).rounded_at(power)).text()
}

test "rounding goes to the nearest by every digit, and a tie goes away from zero" {
  expect rounded("12.600000000000001", -1) == "12.6"
  expect rounded("-4.3999999999999995", -1) == "-4.4"
  expect rounded("0.12499999999999999999", -2) == "0.12"
  expect rounded("0.125", -2) == "0.13"
  expect rounded("-0.5", 0) == "-1"
  expect rounded("1250", 2) == "1.3E+3"
}

test "rounding carries through nines" {
  expect rounded("1.0996", -3) == "1.100"
  expect rounded("-99.96", -1) == "-100.0"
}

test "a number that's rounded to zero has no sign" {
  expect rounded(each("-0.04", "-0.005", "0.009", "-9E-999999999"), -1) == "0.0"
}

test "a number that would lose only zeros isn't rounded" {
  expect rounded(each("3.1", "3.1000", "2", "-0.0", "-0.000", "-0E-30", "1E999999999"), -1) is none
}

test "rounding agrees with integer arithmetic" {
  places = each(1..=5)
  unit = 10.pow(places)
  for n in -2100..=2100 {
    nearest = n.sign() * ((n.abs() + unit / 2) / unit)
    expected: Text? = if n % unit == 0 { none } else { "{nearest}" }
    expect rounded("{n}E-{places}", 0) == expected
  }
}
