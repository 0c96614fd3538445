// All that the user has said about a file's records.
import unicode
import ./layout { Layout }

pub data Schema { layout: Layout, names: List<Text> } where names.size == layout.value_count

// Returns a table of where each value lies.
pub fn Schema.explain(self) -> Text {
  var rows: List<List<Text>> = [["name", "line", "columns", "descriptor"]]
  for number, line in @layout.lines {
    for field in line.fields {
      rows.push([@names[field.index], "{number + 1}", field.columns(), field.descriptor()])
    }
  }

  unicode.format_table(rows, [])
}
