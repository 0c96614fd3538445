// All that the user has said about a file's records.
import printf
import unicode
import ./layout { Field, Layout }
import ./missing { Code }
import ./reading { Value, read_field }

// `names` and `codes` have an entry for each value.
pub data Schema { layout: Layout, names: List<Text>, codes: List<List<Code>> }
  where names.size == layout.value_count and codes.size == layout.value_count

// `missing_codes` holds the arguments of --missing.
pub fn Schema.new(take layout: Layout, take names: List<Text>, missing_codes: [Text]) -> Schema {
  codes = missing.assign(missing_codes, names)
  Schema { layout, names, codes }
}

pub fn Schema.read(self, field: Field, line: [u8]) -> Value {
  read_field(field, @codes[field.index], line)
}

// Quotes a piece of the input so that it's safe to print.
pub fn quoted(text: [u8]) -> Text { "\"{printf.replace_control_chars(text.utf8_lossy())}\"" }

// Names a field and quotes what it holds, for a message.
pub fn Schema.describe(self, field: Field, line: [u8]) -> Text {
  unit = if field.width == 1 { "column" } else { "columns" }
  "{@names[field.index]} ({unit} {field.columns()}) {quoted(field.text_in(line))}"
}

// Returns a table of where each value lies.
pub fn Schema.explain(self) -> Text {
  var rows: List<List<Text>> = [["name", "line", "columns", "descriptor", "missing"]]
  for number, line in @layout.lines {
    for field in line.fields {
      codes = @codes[field.index].map(code => code.text).join(",")
      rows.push([@names[field.index], "{number + 1}", field.columns(), field.descriptor(), codes])
    }
  }

  unicode.format_table(rows, [])
}
