import ./layout { first_field }

fn read(format: Str, line: Str, codes: [Str] = []) -> Text {
  match read_field(first_field(format), codes.map(code => Code(code)), line) {
    :number(number) => number.text()
    :text(text) => "[{text.utf8_lossy()}]"
    :missing(code) => "missing {code}"
    :logical(is_true) => "logical({is_true})"
    :blank => "blank"
    :overflow => "overflow"
    :unreadable => "unreadable"
  }
}

test "a number is read from its own columns" {
  expect read("(2X,I3)", "12-3456") == "-34"
  expect read("(F5.2)", " 12345") == "12.34"
  expect read("(F5.2)", "123.45") == "123.4"
  expect read(each("(F9.1)", "(E9.1)", "(D9.1)", "(G9.1)", "(ES9.1)"), "0.125D+02") == "12.5"
  expect read("(2PF5.1)", "  125") == "0.125"
  expect read("(2P,I5)", "  125") == "125"
}

test "blanks in a number are ignored, or are zeros under BZ" {
  expect read("(I5)", each(" 1 2 ", " 1 2")) == "12"
  expect read("(BZ,I5)", each(" 1 2 ", " 1 2")) == "1020"
  expect read("(F5.1)", "- 12") == "-1.2"
  expect read("(BZ,F5.1)", "- 12") == "-12.0"
}

test "a scale factor and implied places apply under BZ, and with codes declared" {
  codes = each(List<Str>(), ["-9999", "M"])
  expect read("(BZ,2PF5.1)", each(" 125 ", " 125"), codes) == "1.250"
  expect read("(BZ,-1PE6.1)", "1.25  ", codes) == "12.500"
  expect read("(BZ,2PE7.1)", " 125E1 ", codes) == "1.25E+11"
  expect read("(BZ,2P,I5.3)", " 125 ", codes) == "1250"
}

test "blanks and asterisks aren't numbers" {
  expect read(each("(2X,I3)", "(BZ,2X,F3.1)", "(2X,A3)", "(2X,L3)"), each("", "12", "12   6"))
    == "blank"
  expect read(each("(I4)", "(BZ,F4.1)"), each("****", "**  ", "*")) == "overflow"
}

test "anything else in a number's field is unreadable" {
  expect read(each("(I4)", "(BZ,F4.1)"), each("12**", "-", ".", "1,2", "\t1", "NaN"))
    == "unreadable"
  expect read("(I4)", each("1.0", "1E2", "1-2")) == "unreadable"
}

test "text loses only its trailing blanks" {
  expect read("(A7)", " a  b  c") == "[ a  b]"
  expect read("(A2)", "**") == "[**]"
}

test "a logical is told by its first letter" {
  expect read("(L7)", each("T", " .true.", "TEXT")) == "logical(true)"
  expect read("(L7)", each("      f", ".FALSE.")) == "logical(false)"
  expect read("(L7)", each("1", ".")) == "unreadable"
}

test "a code matches what's written, or what it means" {
  expect read("(F7.1)", each("-9999", "-9999.0", "-99990", "-09999", "-9999E0"), ["-9999"])
    == "missing -9999"
  expect read("(F7.1)", each("-9999", "-999.90", "-9 999"), ["-999.9"]) == "missing -999.9"
  expect read("(1PF7.1)", each("-999.90", "-9999."), ["-999.9"]) == "missing -999.9"
  expect read("(E10.3)", " 0.100E+21", ["1e20"]) == "missing 1e20"
  expect read("(E10.3)", " 0.100E+21", ["1D20"]) == "missing 1D20"
  expect read(each("(BZ,I5)", "(A5)", "(L5)"), "-99", ["-99"]) == "missing -99"
  expect read("(I4)", " NaN", ["-99", "NaN"]) == "missing NaN"
}

test "a code is found through the blanks in it" {
  expect read("(F6.1)", "- 9999", ["-9999"]) == "missing -9999"
  expect read("(BZ,F5.1)", each("-99  ", "-99"), ["-9900"]) == "missing -9900"
}

test "a measurement that only looks like a code is kept" {
  expect read("(F5.1)", each(" -9.9", "  -99"), ["-99.0"]) == "-9.9"
  expect read("(F5.1)", " -9.9", ["-99"]) == "-9.9"
  expect read("(I5)", " 9999", ["-9999", "999"]) == "9999"
  expect read("(I5)", "    0", ["-0"]) == "0"
}
