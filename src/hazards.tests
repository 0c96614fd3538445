import ./layout { layout_of }
import ./missing { Code }
import ./reading { read_field }

// Returns each field's hazards. The missing-value code is -99.
fn hazards(format: Str, line: Str) -> List<Text> {
  split = SplitLine(line, 0, line.size)
  layout_of(format).lines[0].fields.map(field => {
    value = read_field(field, [Code("-99")], line)
    judge(field, field.index, value, split, by_python: none).hazards
      .map(each => each.name)
      .join(" ")
  })
}

test "a line that splits correctly has no hazards" {
  expect hazards("(A4,I4,F6.1,E9.2,L2)", "AB  1901 -12.5 0.12E+03 T") == ["", "", "", "", ""]
  expect hazards("(I2,1X,I2)", "12\t34") == ["", ""]
  expect hazards("(F3.1,F4.0)", "  0  12") == ["", ""]
}

test "both of two touching values are flagged, and so are those that they shift" {
  expect hazards("(4I3)", "  1  2-30  4") == ["", "touching", "touching", "shifted"]
  expect hazards("(1X,I2)", "x12") == ["touching"]
  expect hazards("(I2,1X)", "12x") == ["touching"]
}

test "what isn't a measurement is flagged" {
  expect hazards("(3I4)", "   1       3") == ["", "blank", "shifted"]
  expect hazards("(2I4)", "   1****") == ["touching", "touching overflow"]
  expect hazards("(2I4)", " -99   x") == ["missing", "unreadable"]
}

test "a number that isn't what it seems is flagged" {
  expect hazards(each("(F5.1)", "(1PF5.0)", "(BZ,I5)"), " 125 ") == ["implied"]
  expect hazards("(E7.1)", each("0.1D+03", "0.1-100")) == ["exponent"]
  expect hazards("(I5)", "  12") == ["truncated"]
}

test "extra words and fields out of order shift values" {
  expect hazards("(A8,I2)", "NEW YORK 1") == ["split", "shifted"]
  expect hazards("(I3)", "- 1") == ["split"]
  expect hazards("(2X,I2)", "#  1") == ["shifted"]
  expect hazards("(T3,I2,T1,I2)", " 1 2") == ["shifted", "shifted"]
}

table Punch | text: Str {
  blank     | " "
  one       | "1"
  two       | "2"
  minus     | "-"
  point     | "."
  star      | "*"
}

// The model is the usual script: split the line, and convert each word to a float.
test "a script gets every value right that isn't flagged" (punches: [Punch; 12]) {
  line = punches.map(punch => punch.text).join("")
  format = "(I3,F4.1,1X,F4.0)"
  for field in layout_of(format).lines[0].fields {
    found = hazards(format, line)[field.index]
    seen = line.words().get(field.index)?.to_float()
    is_right = read_field(field, [], line) is :number(number)
      and seen is not none
      and number.text().to_float() == seen
    if found == "" { expect is_right }
    if found == "implied" and is_right { panic("a false alarm") }
  }
}
