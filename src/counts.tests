import ./layout { layout_of }
import ./missing { Declaration }

// Returns the places of the values that COUNT names.
fn named(count: Str, format: Str, names: [Text]) -> List<Int> {
  match Counter.parse(count, layout_of(format), names) {
    :number(only) => [only.field.index]
    :range(first, last) => [first.field.index, last.field.index]
  }
}

test "COUNT names one of the lead's I fields, or two" {
  (format, names) = ("A4,I2/F2.0,L1,I2.2", ["id", "a", "t", "ok", "b"].map(name => "{name}"))
  expect named(each("a", " a"), format, names) == [1]
  expect named("b..a", format, names) == [4, 1]

  wrong = each("", "2", "A", "id", "t", "ok", "a..", "..b", "a..t", "a..a", "a...b", "a..b..a")
  expect named(wrong, format, names) fails CountError { .. }
}

test "a name may have dots in it, so long as COUNT has one meaning" {
  expect named("a..b", "3I2", ["a", "b", "a..b"]) == [2]
  expect named("no...b..c", "2I2", ["no.", "b..c"]) == [0, 1]
  expect named("a...b", "4I2", ["a", "a.", "b", ".b"]) fails CountError { .. }
  expect named(each("n", "n..m", "n..n"), "3I2", ["n", "n", "m"]) fails CountError { .. }
}

// Returns the count of a lead that starts on line 7, or why it has none.
fn counted(count: Str, format: Str, lines: [Str]) -> Text {
  schema = Schema(layout_of(format), ["a", "b"], [Declaration("999")])
  lead = Record { first_line: 7, lines: lines.map(line => copy line.bytes) }
  tally = Tally(
    Counter.parse(count, schema.layout, schema.names),
    schema,
    lead,
  ) catch DataError(e) {
    return "line {e.line}: {e.message}"
  }

  "{tally.count}"
}

test "a count is its field's number, or last - first + 1" {
  (first, last) = (each(-11..=11), each(-11..=11))
  line = "{first}".pad_start(3) + "{last}".pad_start(3)
  (count, n) = each(("a", first), ("a..b", last - first + 1))
  expect counted(count, "2I3", [line])
    == if n < 0 { "line 7: the count is {n}, which is negative" } else { "{n}" }
}

test "a count is read as any I field is, however wide" {
  expect counted("b", "A1,I3", ["x -0"]) == "0"
  expect counted("b", "A1,I3", ["x1 2"]) == "12"
  expect counted("b", "A1,BZ,1P,I3", ["x 2 "]) == "20"

  nines = "9".repeat(6000)
  expect counted("a", "I6001,A1", [" {nines}"]) == nines
  expect counted("a..b", "I6001/I6001", [" {nines}", "1{"0".repeat(6000)}"]) == "2"
}

test "a count needs all of its values, and no others" {
  (text, state) =
    each(("   ", "blank"), ("***", "overflowed"), ("999", "missing"), ("2.0", "unreadable"))
  expect counted(each("b", "a..b", "b..a"), "I3/I3", ["  1", text])
    == "line 7: the count needs b (columns 1-3) \"{text}\", which is {state}"
  expect counted("a", "I3/I3", ["  1", text]) == "1"
}
