import csv
import ./file_schema { FileSchema }
import ./layout { layout_of }
import ./missing { Declaration }
import ./records { Record }
import ./to_csv { ToCsv }
import ./writing { agrees }

fn row_of(edit reader: ToCsv, schema: Schema, line: [u8]) -> Text {
  record = Record { first_line: 1, lines: [copy line] }
  reader.row(FileSchema { lead: none, record: schema }, :record(record))
}

test "whatever read gives, write takes back as the same value" {
  format = each("A3", "L3", "I3", "BZ,I3", "F3.1", "BZ,1PF3.1", "E3.0")
  codes: List<Text> = each([], ["9"], ["9.0", "-9"], ["1D1"], ["M", "*"])
  schema = Schema(layout_of(format), ["x"], codes.map(code => Declaration(code)))
  field = schema.layout.lines[0].fields[0]
  keys = [" ", "0", "1", "9", "-", ".", "t", "F", "M", "*"]
  var reader = ToCsv(:utf8, gives_reasons: true)
  var writer = FromCsv(:utf8, prefers_implied: false, rounds: false)
  for n in 0..1000 {
    line = [n / 100, n / 10, n].map(place => keys[place % 10]).join("")
    value = schema.read(field, line)
    if value is :unreadable { continue }

    cells = csv.rows(row_of(edit reader, schema, line), ',')[0]
    written = writer.record(schema, Row { line: 1, cells }) catch e { panic("{line}: {e.message}") }
    expect agrees(schema.read(field, written), value)
  }
}

test "digits that several fields read can be written back, however the fields overlap" {
  var fields = List<Text>()
  for start in 1..=4 {
    for width in 1..=5 - start {
      for kind in ["I{width}", "A{width}", "F{width}.1"] { fields.push("T{start},{kind}") }
    }
  }

  first = each(fields)
  var reader = ToCsv(:utf8, gives_reasons: false)
  var writer = FromCsv(:utf8, prefers_implied: true, rounds: false)
  for second in fields {
    schema = Schema(layout_of("{first},{second},T2,I2"), ["a", "b", "c"], [])
    for n in 0..16 {
      line = n.to_radix(2, 4)[..schema.layout.lines[0].width]
      row = row_of(edit reader, schema, line)
      cells = csv.rows(row, ',')[0]
      written = writer.record(schema, Row { line: 1, cells }) catch e {
        panic("{second} on {line}: {e.message}")
      }

      expect row_of(edit reader, schema, written.trim_end()) == row
    }
  }
}

fn written(format: Str, codes: [Text], cells: [Text], implied: Bool) -> Text {
  schema = Schema(layout_of(format), cells.map(_ => "x"), codes.map(code => Declaration(code)))
  var writer = FromCsv(:utf8, prefers_implied: implied, rounds: false)
  writer.record(schema, Row { line: 1, cells }).utf8_lossy().trim_suffix("\n")
}

// `digits` is the shortest that an I field can hold for the code, if it can hold it at all.
table Gap    | code: Str | digits: Str? {
  plain      | "-99"     | "-99"
  long       | "-9999"   | "-9999"
  padded     | "+0099"   | "99"
  point      | "-999.0"  | "-999"
  exponent   | "1E3"     | "1000"
  double     | "9D1"     | "90"
  letterless | "7+2"     | "700"
  huge       | "1E20"    | none
  fraction   | "-9.9"    | none
  small      | "1E-1"    | none
  word       | "M"       | "M"
}

test "an empty integer gets the first code that's a word or fits in plain digits" {
  (gaps, implied) = ([each(Gap.all), each(Gap.all)], each(false, true))
  codes = gaps.map(gap => "{gap.code}")
  for width in 1..=7 {
    fitting = gaps.filter_map(gap => gap.digits).first_where(digits => digits.size <= width)
    found = written("I{width}", codes, [""], implied)
    expect found.size == width
    expect found.trim().replace("+0099", "99") == (fitting else "")
  }
}

test "an empty integer keeps its plain digits under a real that shares its columns" {
  format = each("I7,T1,F7.1", "F7.1,T1,I7", "I7,T1,E7.1")
  expect written(format, ["-9999"], ["", ""], implied: false) == "  -9999"
}

test "a cell that gives a code or a mark is written as that code, even under I" {
  (code, implied) = each(("-9.9", false), ("1E20", false), ("1E3", true))
  expect written("I6", ["-99", code], [each("{code}", "<missing {code}>")], implied)
    == code.pad_start(6)
}
