import ./layout { first_field }

fn write(format: Str, value: Value, codes: [Str] = [], implied: Bool = false) -> Text? {
  declared = codes.map(code => Code(code))
  (try FieldWriter(first_field(format), declared, implied).write(:given(value))).utf8_lossy()
}

fn number(text: Str) -> Value { :number(Decimal.parse(text) else panic("not a number")) }

test "integers" {
  expect write("(9X,I4)", number(each("-12", "-12.0", "-1.2E1"))) == " -12"
  expect write("(SP,I5.3)", number("7")) == " +007"
  expect write("(I2.0)", number("0")) == " 0"
  expect write("(I2)", number(each("100", "-10", "1.5", "1E999999999"))) is none
}

test "F is written as Fortran writes it" {
  expect write("(F7.2)", number(each("-1.5", "-1.5000"))) == "  -1.50"
  expect write("(F5.2)", number("0.05")) == " 0.05"
  expect write("(F4.2)", number("-0.05")) == "-.05"
  expect write("(F4.0)", number("0")) == "  0."
  expect write("(F4.1)", number("-0")) == "-0.0"
  expect write("(2PF6.1)", number("0.125")) == "  12.5"
}

test "a number that Fortran would round or star gets another exact spelling, or none" {
  expect write("(F6.1)", number("1.234")) == " 1.234"
  expect write("(F5.1)", number("1234")) == "1234."
  expect write("(F5.1)", number("-123.4")) == "-1234"
  expect write("(F5.3)", number("123.00")) == " 123."
  expect write("(F5.1)", number(each("123456", "1.23456", "1E-999999999"))) is none
}

test "the point can be left implied" {
  expect write("(F5.2)", number("-0.05"), implied: true) == "   -5"
  expect write("(F5.2)", number("0"), implied: true) == "    0"
  expect write("(F5.2)", number("1.234"), implied: true) == "1.234"
}

test "a measurement is never spelled as a missing-value code" {
  expect write("(F5.1)", number("-9.9"), ["-99"], implied: true) == " -9.9"
  expect write("(F5.1)", number("-999.9"), ["-9999"]) is none
}

test "a code is written so that Fortran reads its value, unless points are implied" {
  expect write("(F7.1)", :missing("-9999"), ["-9999"]) == "-9999.0"
  expect write("(F7.1)", :missing("-9999"), ["-9999"], implied: true) == "  -9999"
  expect write("(F7.1)", :missing("-999.9"), ["-999.9"], implied: true) == "  -9999"
  expect write("(F5.1)", :missing("-9999"), ["-9999"]) == "-9999"
  expect write("(I3)", :missing("M"), ["M"]) == "  M"
  expect write("(I3)", :missing("-9999"), ["-9999"]) is none
}

test "text, logicals, blanks and overflows" {
  expect write("(A4)", :text(" ab".bytes)) == " ab "
  expect write("(A4)", :text(each("abcde", "a\nb", "a\r").bytes)) is none
  expect write("(L2)", :logical(true)) == " T"
  expect write("(I2)", :blank) == "  "
  expect write("(I2)", :overflow) == "**"
}

test "E, D, ES and EN are written as Fortran writes them" {
  expect write("(E12.4)", number("-1234")) == " -0.1234E+04"
  expect write("(E9.4)", number("0.005")) == ".5000E-02"
  expect write("(E12.4)", number("0")) == "  0.0000E+00"
  expect write("(E12.4)", number("1E-101")) == "  0.1000-100"
  expect write("(E12.4E3)", number("12")) == " 0.1200E+002"
  expect write("(D12.4)", number("12")) == "  0.1200D+02"
  expect write("(1PE12.4)", number("12.345")) == "  1.2345E+01"
  expect write("(2PE12.4)", number("12.5")) == "  12.500E+00"
  expect write("(-1PE12.4)", number("12.5")) == "  0.0125E+03"
  expect write("(ES12.4)", number("0.0125")) == "  1.2500E-02"
  expect write("(EN12.3)", number("0.0125")) == "  12.500E-03"
}

test "G is written like F for a middling number" {
  expect write("(G12.4)", number("12.5")) == "   12.50    "
  expect write("(G12.4E3)", number("12.5")) == "  12.50     "
  expect write("(G12.4)", number("0")) == "   0.000    "
  expect write("(G12.4)", number("0.05")) == "  0.5000E-01"
  expect write("(G12.4)", number("10000")) == "  0.1000E+05"

  // Fortran would leave the exponent out here, and then read 1.25.
  expect write("(1PG12.4)", number("12.5")) == "  1.2500E+01"
}

test "digits that the descriptor has no place for are kept" {
  expect write("(E12.4)", number("123456")) == "0.123456E+06"
  expect write("(E8.2)", number("1234.5")) == " 1234.50"
  expect write("(F6.1)", number("1E20")) == " 1.E20"
  expect write("(E8.2)", number("1.23456789")) is none
}

test "any number that's read from a field can be written back to it" {
  implied = each(false, true)
  keys = [" ", "0", "1", "9", "-", "+", ".", "E"]
  reals = ["F4.1", "BZ,F4.0", "-2PF4.6", "SP,1PE4.1", "G4.2", "EN4.0", "D4.4", "ES4.1E2"]
  for format in reals[..] + ["SP,I4", "I4.0", "SP,I4.3", "I4.4", "BZ,I4.4"] {
    field = first_field(format)
    for n in 0..8 * 8 * 8 * 8 {
      text = [n / 512, n / 64, n / 8, n].map(place => keys[place % 8]).join("")
      value = read_field(field, [], text)
      if value is not :number(_) { continue }
      written = write(format, value, implied: implied) else panic("{format} can't write {text}")
      expect written.size == 4 and agrees(read_field(field, [], written), value)
    }
  }
}

test "a code is written as itself or not at all, whatever other codes there are" {
  (format, implied) =
    (each("I3", "I6", "F4.0", "F4.1", "F6.1", "1PF6.1", "E8.1"), each(false, true))
  texts = ["-99", "-99.9", "-99.99", "-999", "-9.9", "0", "0.01", "M"]
  for code in texts {
    written = write(format, :missing(code), texts, implied)
    expect written == write(format, :missing(code), [code], implied)
    if written is some(text) {
      expect read_field(first_field(format), [Code(code)], text) == Value.missing(code)
    }
  }
}

test "a negative number gives up the leading zeros that leave no room for its sign" {
  expect write("(I3.3)", number("-5")) == " -5"
}
