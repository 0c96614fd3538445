import ./names

fn codes_by_name(arguments: [Text]) -> List<Text> {
  declarations = arguments.map(argument => Declaration(argument))
  headings: List<Text> = ["id", "t_1", "t_2", "t_max"]
  check(declarations, headings)
  assign(declarations, headings).map(codes => codes.map(code => code.text).join(" "))
}

test "a code is for every value, or for those that it names" {
  expect codes_by_name(["-99, M"]) == ["-99 M", "-99 M", "-99 M", "-99 M"]
  expect codes_by_name(["t=-99", "id, t_2=0,1"]) == ["0 1", "-99", "-99 0 1", ""]
}

test "a declaration that would do nothing is refused" {
  expect codes_by_name(["t,rain=-99"]) fails MissingError { message: "no value is named \"rain\"" }
  expect codes_by_name([each("", "t=", "1,,2")]) fails MissingError { message: "a code is empty" }
}

test "a group's code reaches each of its members, whatever it's called" {
  (stem, other) = each(("t", "t_max"), ("t_max", "t"), ("t_2m", "t"), ("t", "tt"), ("t_0", "t"))
  headings = names.parse("year,366({stem},{other})", 733)
  declarations = [Declaration("{stem}=-9999")]
  check(declarations, headings)
  for index, codes in assign(declarations, headings) { expect codes.size == index % 2 }
}

test "a code is a number in any of Fortran's spellings" {
  expect Code(each("1D20", "1q+20", "1+20", "1e20")).number == Decimal.parse("1E20")
  expect Code(each("M", "NaN", "-", "***")).number is none
}

test "two declarations are accepted apart, and refused however they're joined" {
  first = each("-99", "M,-99", "id=-99", "id,t_max=M,-99", "id==")
  second = each("t=-9", "t_1,t_2=-9,M", "t = -9", "t==")
  expect codes_by_name([first, second])[1] != ""
  expect codes_by_name(["{first}{each(",", ", ", " ", ";")}{second}"]) fails MissingError { .. }
}

test "the codes for every value are those that have no name, in order" {
  declarations = ["M, -9", "any=1", "t=2", "-99"].map(argument => Declaration(argument))
  expect for_every_value(declarations).map(code => code.text) == ["M", "-9", "-99"]
}
