// All that the user has said about a file's records.
import printf
import unicode
import ./layout { Field, Layout }

pub data Schema { layout: Layout, names: List<Text> } where names.size == layout.value_count

// Quotes a piece of the input so that it's safe to print.
pub fn quoted(text: [u8]) -> Text { "\"{printf.replace_control_chars(text.utf8_lossy())}\"" }

// Names a field and quotes what it holds, for a message.
pub fn Schema.describe(self, field: Field, line: [u8]) -> Text {
  unit = if field.width == 1 { "column" } else { "columns" }
  "{@names[field.index]} ({unit} {field.columns()}) {quoted(field.text_in(line))}"
}

// Returns a table of where each value lies.
pub fn Schema.explain(self) -> Text {
  var rows: List<List<Text>> = [["name", "line", "columns", "descriptor"]]
  for number, line in @layout.lines {
    for field in line.fields {
      rows.push([@names[field.index], "{number + 1}", field.columns(), field.descriptor()])
    }
  }

  unicode.format_table(rows, [])
}
