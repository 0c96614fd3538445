// Tells a CSV's header from a first row of data.
import unicode
import ./cells { from_cell }
import ./file_schema { FileLayout }
import ./layout { Field }
import ./missing { Code }
import ./records { DataError }
import ./rows { Row }

fn has_value_for(row: Row, field: Field, codes: [Code]) -> Bool {
  from_cell(row.cells[field.index], field, codes, :utf8) is not some(:unreadable)
}

// One number's cell shows that a row is data. A code or a logical, such as M or T, may be a
// heading, so those only count if no other cell shows a header. A text never shows either.
fn looks_like_data(row: Row, layout: FileLayout, codes: [Code]) -> Bool {
  var fields = layout.fields()
  fields.retain(field => field.kind is not :text)
  fields.any(field => field.is_number() and has_value_for(row, field, []))
    or (not fields.is_empty() and fields.all(field => has_value_for(row, field, codes)))
}

// Returns the names in the first row. It has to be a header, since taking data for one would lose a
// record. `codes` are those that are declared for every value.
pub fn header_names(
  take header: Row,
  layout: FileLayout,
  names: [Text]?,
  codes: [Code],
) -> List<Text> fails DataError {
  for edit cell in header.cells { cell = unicode.trim(cell) }
  if names is some(expected) {
    if header.cells == expected { return header.cells }
    fail DataError { line: header.line, message: "the header doesn't match --names" }
  }

  if looks_like_data(header, layout, codes) {
    fail DataError {
      line: header.line,
      message: "this looks like data, so give --no-header or --names",
    }
  }

  header.cells
}
