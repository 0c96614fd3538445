// Converts records to rows of CSV.
import csv
import ./cells { Encoding, reason, to_cell }
import ./records { DataError, Record }
import ./schema { Schema }

pub type ToCsv {
  encoding: Encoding,
  gives_reasons: Bool,
  writer: csv.Writer = csv.Writer.for_programs(',', line_ending: :lf),
  blanks: Size = 0,
  overflows: Size = 0,
  missing: Size = 0,
  truncated: Size = 0,
  long_lines: Size = 0,
}

pub fn ToCsv.new(encoding: Encoding, gives_reasons: Bool) -> ToCsv {
  ToCsv { encoding, gives_reasons }
}

pub fn ToCsv.header(edit self, schema: Schema) -> Text {
  @writer.write_row(schema.names)
  @writer.take_text()
}

pub fn ToCsv.row(edit self, schema: Schema, record: Record) -> Text fails DataError {
  for offset, line in record.lines {
    shape = schema.layout.lines[offset]
    if not shape.text_past_end(line).is_empty() { @long_lines += 1 }

    for field in shape.fields {
      value = schema.read(field, line)
      is_empty_text = value is :blank and field.kind is :text
      if @gives_reasons and not is_empty_text and reason(value) is some(mark) {
        @writer.write_cell(mark)
        continue
      }

      cell = to_cell(value, @encoding) else {
        problem: Text = if value is :text(_) {
          "isn't UTF-8, so try --encoding latin1"
        } else {
          "can't be read as {field.descriptor()}"
        }

        fail DataError {
          line: record.first_line + offset,
          message: "{schema.describe(field, line)} {problem}",
        }
      }

      if value is :blank and not is_empty_text { @blanks += 1 }
      if value is :overflow { @overflows += 1 }
      if value is :missing(_) { @missing += 1 }
      if value is :number(_) and field.is_cut_short(line) { @truncated += 1 }
      @writer.write_cell(cell)
    }
  }

  @writer.end_row()
  @writer.take_text()
}

// Returns what the user should know about the rows so far, which the CSV doesn't show.
pub fn ToCsv.notes(self) -> List<Text> {
  var notes = List<Text>()
  empty = [(@blanks, "blank"), (@overflows, "overflowed"), (@missing, "missing")]
    .filter(((count, _)) => count > 0)
    .map(((count, reason)) => "{count} {reason}")
  if not empty.is_empty() { notes.push("cells left empty: {empty.join(", ")}") }
  if @truncated > 0 {
    notes.push("numbers cut short by the end of their line: {@truncated}")
  }

  if @long_lines > 0 {
    notes.push("lines with text past the format's last column: {@long_lines}")
  }

  notes
}
