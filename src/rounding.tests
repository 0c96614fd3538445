import ./layout { first_field }

fn rounded(format: Str, text: Str) -> Text? {
  (try rounded_for(first_field(format), Decimal.parse(text) else panic("not a number"))).text()
}

test "I and F are rounded at a fixed place, however wide they are" {
  expect rounded(each("I3", "I9.4", "2P,I9", "F9.0"), "12.5") == "13"
  expect rounded(each("F3.1", "F5.1", "F20.1"), "12.34") == "12.3"
  expect rounded("F5.1", each("12.3", "12.300", "123456", "-0.00")) is none
}

test "a scale factor moves F's last place" {
  expect rounded("2PF6.1", "0.12345") == "0.123"
  expect rounded("-2PF6.1", "12345") == "1.235E+4"
}

test "E and D keep d digits, or as many as their scale factor shows" {
  (letter, (scale, expected)) = (
    each("E", "D"),
    each((-2, "1E+1"), (-1, "12"), (0, "12.3"), (1, "12.35"), (2, "12.35"), (4, "12.35")),
  )
  expect rounded("{scale}P{letter}12.3", "12.3456") == expected
}

test "ES and EN keep d places, whatever the scale factor" {
  scale = each("", "2P", "-9P")
  expect rounded("{scale}ES12.2", "12345.6") == "1.23E+4"
  expect rounded("{scale}ES12.0", "0.025") == "0.03"
  expect rounded("{scale}EN12.2", "1234.56") == "1.23E+3"
  expect rounded("{scale}EN12.2", "12345.6") == "1.235E+4"
  expect rounded("{scale}EN12.2", "123456") == "1.2346E+5"
  expect rounded("{scale}EN12.2", "0.123456") == "0.12346"
  expect rounded("{scale}EN12.2", "0.00123456") == "0.00123"
}

test "G takes no notice of a scale factor where it's shown like F" {
  format = each("G10.3", "1PG10.3", "-1PG10.3", "9PG10.3")
  expect rounded(format, "12.345") == "12.3"
  expect rounded(format, "999.49") == "999"
  expect rounded(format, "0.09995") == "0.100"
  expect rounded(format, "-9.9995") == "-10.0"
}

test "G is rounded like E if its d digits would be under 0.1, or reach 10^d" {
  expect rounded("G10.3", "999.54") == "1000"
  expect rounded("1PG10.3", "999.54") == "999.5"
  expect rounded("1PG10.3", "0.099944") == "0.09994"
  expect rounded("-1PG10.3", "12345") == "1.2E+4"
  expect rounded("1PG10.0", "0.34") == "0.3"
}

test "a number is left alone under a descriptor that Fortran can't show it with" {
  expect rounded(each("E8.0", "D8.0", "G8.0", "-3PE12.3", "5PE12.3", "5PG12.3"), "12345.678")
    is none
}
