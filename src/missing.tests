fn codes_by_name(declarations: [Text]) -> List<Text> {
  assign(declarations, ["id", "t_1", "t_2", "t_max"])
    .map(codes => codes.map(code => code.text).join(" "))
}

test "a code is for every value, or for those that it names" {
  expect codes_by_name(["-99, M"]) == ["-99 M", "-99 M", "-99 M", "-99 M"]
  expect codes_by_name(["t=-99", "id, t_2=0,1"]) == ["0 1", "-99", "-99 0 1", ""]
}

test "a declaration that would do nothing is refused" {
  expect codes_by_name(["t,rain=-99"]) fails MissingError { message: "no value is named \"rain\"" }
  expect codes_by_name([each("", "t=", "1,,2")]) fails MissingError { message: "a code is empty" }
}
