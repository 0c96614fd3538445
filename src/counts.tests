import ./descriptors
import ./layout { Layout }

// Returns the places of the values that COUNT names.
fn named(count: Str, format: Str, names: [Text]) -> List<Int> {
  match Counter.parse(count, Schema(Layout(descriptors.parse(format)), names, [])) {
    :number(only) => [only.field.index]
    :range(first, last) => [first.field.index, last.field.index]
  }
}

test "COUNT names one of the lead's I fields, or two" {
  (format, names) = ("A4,I2/F2.0,L1,I2.2", ["id", "a", "t", "ok", "b"].map(name => "{name}"))
  expect named("a", format, names) == [1]
  expect named("b..a", format, names) == [4, 1]

  wrong =
    each("", "2", "A", " a", "id", "t", "ok", "a..", "..b", "a..t", "a..a", "a...b", "a..b..a")
  expect named(wrong, format, names) fails CountError { .. }
}

test "a name may have dots in it, so long as COUNT has one meaning" {
  expect named("a..b", "3I2", ["a", "b", "a..b"]) == [2]
  expect named("no...b..c", "2I2", ["no.", "b..c"]) == [0, 1]
  expect named("a...b", "4I2", ["a", "a.", "b", ".b"]) fails CountError { .. }
  expect named(each("n", "n..m", "n..n"), "3I2", ["n", "n", "m"]) fails CountError { .. }
}
