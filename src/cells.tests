import ./layout { first_field }

fn meaning(format: Str, cell: Str, codes: [Str] = []) -> Value? {
  from_cell(cell, first_field(format), codes.map(code => Code(code)), :utf8)
}

test "every byte survives Latin-1" (drawn: List<u8>) {
  bytes = drawn + List.filled_by(256, n => u8(n))
  expect Encoding.latin1.decode(bytes) is some(text) and Encoding.latin1.encode(text) == bytes
}

test "each spelling of a logical" {
  expect meaning("L1", each("T", "t", "True", ".TRUE.", " .true. ")) == Value.logical(true)
  expect meaning("L1", each("F", "f", "False", ".FALSE.", " .false. ")) == Value.logical(false)
  expect meaning("L1", each("1", "no", "fog", ".t.")) == Value.unreadable
}

test "a text keeps its leading blanks, and isn't taken for a number or a reason" {
  expect meaning("A9", "  a b  ") == Value.text("  a b".bytes)
  text = each("007", "1.50", "<blank>", "<overflow>", "\ta\t")
  expect meaning("A10", text) == Value.text(text.bytes)
}

test "nothing is implied in a number's cell" {
  expect meaning(each("I5", "F5.2", "BZ,2PE5.1"), " 125 ") is some(:number(number))
    and number.text() == "125"
  expect meaning("F9.1", each("1 2", "1D2", "1950-01", "***")) == Value.unreadable
}

test "a cell is a code by its text or its value" {
  expect meaning("F7.1", each("-99", " -99.00", "-9.9E1"), ["M", "-99.0"]) == Value.missing("-99.0")
  expect meaning(each("F7.1", "A1", "L1"), "M", ["-99.0", "M"]) == Value.missing("M")
}
