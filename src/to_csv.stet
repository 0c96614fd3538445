// Converts records to rows of CSV.
import csv
import ./parts { Part }
import ./cells { Encoding, reason, shows, to_cell }
import ./file_schema { FileSchema }
import ./layout { Field, Line, indexes }
import ./records { DataError, Record }
import ./schema { Schema }

// The hazards that mean that a line doesn't fit its format.
pub type Misfit = truncated | extra

pub type ToCsv {
  encoding: Encoding,
  gives_reasons: Bool,
  ignored: List<Misfit>,
  lead_cells: csv.Writer = new_writer(),  // the start of each row of the latest block
  blanks: Size = 0,
  overflows: Size = 0,
  missing: Size = 0,
  truncated: Size = 0,
  long_lines: Size = 0,
}

pub fn ToCsv.new(encoding: Encoding, gives_reasons: Bool, ignored: [Misfit] = []) -> ToCsv {
  ToCsv { encoding, gives_reasons, ignored }
}

fn new_writer() -> csv.Writer { csv.Writer.for_programs(',', line_ending: :lf) }

// A claim can't call a method that edits the writer, so it calls this.
fn with_cell(take writer: csv.Writer, cell: Str) -> csv.Writer {
  writer.write_cell(cell)
  writer
}

// Ends the row, and returns its text.
fn finished(take writer: csv.Writer) -> Text { writer.take_text() }

// An empty cell is only its comma. A second call of `write_cell` for these would stop it from being
// inlined, which slows every file by a few percent.
fn with_empty_cells(row: Str, count: Size) -> Text {
  "{row.trim_suffix("\n")}{",".repeat(count)}\n"
}

// The writer once it has been given these further cells, and no others.
spec fn with_cells(writer: csv.Writer, cells: [Text]) -> csv.Writer {
  last = cells.last() else return writer
  with_cell(with_cells(writer, cells[..cells.size - 1]), last)
}

pub fn header(schema: FileSchema) -> Text {
  var writer = new_writer()
  if schema.lead is some(lead) {
    writer.write_row(lead.schema.names + schema.record.names)
  } else {
    writer.write_row(schema.record.names)
  }

  finished(writer)
}

fn ToCsv.cell(edit self, schema: Schema, field: Field, line: [u8], line_number: Int) -> Text
    fails DataError {
  claim @encoding == old @encoding and @gives_reasons == old @gives_reasons
  claim @ignored == old @ignored
  claim if succeeds and schema.read(field, line) is :number(_) {
    @ignored.has(:truncated) or field.end() <= line.size
  }

  claim if succeeds {
    shows(result, schema.read(field, line), @encoding, @gives_reasons)
  }

  value = schema.read(field, line)
  is_empty_text = value is :blank and field.kind is :text
  if @gives_reasons and not is_empty_text and reason(value) is some(mark) { return mark }

  cell = to_cell(value, @encoding) else {
    problem: Text = if value is :text(_) {
      "isn't UTF-8, so try --encoding latin1"
    } else {
      "can't be read as {field.descriptor()}"
    }

    fail DataError { line: line_number, message: "{schema.describe(field, line)} {problem}" }
  }

  if value is :blank and not is_empty_text { @blanks += 1 }
  if value is :overflow { @overflows += 1 }
  if value is :missing(_) { @missing += 1 }
  if value is :number(_) and field.is_cut_short(line) {
    if not @ignored.has(:truncated) {
      problem = "is cut short, so mend the line or give --ignore truncated"
      fail DataError { line: line_number, message: "{schema.describe(field, line)} {problem}" }
    }

    @truncated += 1
  }

  cell
}

// A line that the format skips whole, such as a title, has no value that could be lost or shifted.
fn ToCsv.check_end(edit self, shape: Line, line: [u8], line_number: Int) fails DataError {
  if shape.text_past_end(line).is_empty() { return }
  if not shape.fields.is_empty() and not @ignored.has(:extra) {
    advice = "check the format and the encoding, or give --ignore extra"
    fail DataError {
      line: line_number,
      message: "there's text past column {shape.width}, so {advice}",
    }
  }

  @long_lines += 1
}

// Whether each field's value is in the cell that's under its name.
spec fn ToCsv.has_fields(self, cells: [Text], schema: Schema, fields: [Field], line: [u8]) -> Bool {
  every field in fields {
    cells.get(field.index) is some(cell)
      and schema.read(field, line) returns _
      and shows(cell, schema.read(field, line), @encoding, @gives_reasons)
  }
}

spec fn ToCsv.has_lines(self, cells: [Text], schema: Schema, lines: [List<u8>]) -> Bool {
  every offset, line in lines {
    schema.layout.lines.get(offset) is some(shape)
      and @has_fields(cells, schema, shape.fields, line)
  }
}

// Whether the line has all the columns of each of its numbers.
spec fn has_whole_numbers(schema: Schema, fields: [Field], line: [u8]) -> Bool {
  every field in fields {
    schema.read(field, line) returns _
      and (schema.read(field, line) is not :number(_) or field.start + field.width <= line.size)
  }
}

spec fn has_no_cut_number(schema: Schema, lines: [List<u8>]) -> Bool {
  every offset, line in lines {
    schema.layout.lines.get(offset) is some(shape) and has_whole_numbers(schema, shape.fields, line)
  }
}

// Whether each line that has values has only whitespace past the format's last column.
spec fn has_no_extra_text(schema: Schema, lines: [List<u8>]) -> Bool {
  every offset, line in lines {
    schema.layout.lines.get(offset) is some(shape)
      and (shape.fields.is_empty() or every at in shape.width..line.size { line[at].is_space() })
  }
}

// Whether there's one cell for each name, which shows what that name's field holds.
spec fn ToCsv.has_record(self, cells: [Text], schema: Schema, record: Record) -> Bool {
  cells.size == schema.names.size and @has_lines(cells, schema, record.lines)
}

// Whether no number is cut short and no text is past the format, unless the user allowed it.
spec fn ToCsv.allows(self, schema: Schema, record: Record) -> Bool {
  (@ignored.has(:truncated) or has_no_cut_number(schema, record.lines))
    and (@ignored.has(:extra) or has_no_extra_text(schema, record.lines))
}

fn ToCsv.write_cells(edit self, edit writer: csv.Writer, schema: Schema, record: Record)
    fails DataError {
  require record.lines.size == schema.layout.lines.size

  claim if succeeds {
    any cells: List<Text> {
      identical(writer, with_cells(old writer, cells))
        and (old self).has_record(cells, schema, record)
    }
  }

  claim @ignored == old @ignored and identical(@lead_cells, old @lead_cells)
  claim if succeeds { @allows(schema, record) }

  spec var cells = List<Text>()
  for offset, line in record.lines {
    invariant identical(writer, with_cells(old writer, cells))
      and cells.size == indexes(schema.layout.lines[..offset]).size
    invariant (old self).has_lines(cells, schema, record.lines[..offset])
    invariant @ignored.has(:truncated) or has_no_cut_number(schema, record.lines[..offset])
    invariant @ignored.has(:extra) or has_no_extra_text(schema, record.lines[..offset])

    shape = schema.layout.lines[offset]
    for done, field in shape.fields {
      invariant identical(writer, with_cells(old writer, cells))
        and cells.size == indexes(schema.layout.lines[..offset]).size + done
      invariant (old self).has_fields(cells, schema, shape.fields[..done], line)
      invariant @ignored.has(:truncated) or has_whole_numbers(schema, shape.fields[..done], line)

      proof layout.index_is_position(schema.layout, offset, done)
      cell = @cell(schema, field, line, record.first_line + offset)
      writer.write_cell(cell)
      spec cells = cells + [cell]
    }

    @check_end(shape, line, record.first_line + offset)
  }
}

// A new writer is quicker to make than a copy of an empty one.
fn ToCsv.start_of_row(self, schema: FileSchema) -> csv.Writer {
  if schema.lead is none { new_writer() } else { @lead_cells }
}

// Returns the row for a part, which is what the CSV library makes of its cells. A lead only has one
// of its own if no record will carry its values.
pub fn ToCsv.row(edit self, schema: FileSchema, part: Part) -> Text fails DataError {
  // A lead's cells replace those of the one before, and are kept until the next.
  claim if succeeds and part is :lead(lines, has_records) {
    schema.lead is some(lead)
      and @allows(lead.schema, lines)
      and result
        == (if has_records {
          ""
        } else {
          with_empty_cells(finished(@lead_cells), schema.record.names.size)
        })
      and any cells: List<Text> {
        identical(@lead_cells, with_cells(new_writer(), cells))
          and (old self).has_record(cells, lead.schema, lines)
      }
  }

  // A record's row has those cells if the file has leads, and then its own.
  claim if succeeds and part is :record(lines) {
    start = if schema.lead is none { new_writer() } else { @lead_cells }
    @allows(schema.record, lines)
      and identical(@lead_cells, old @lead_cells)
      and any cells: List<Text> {
        result == finished(with_cells(start, cells))
          and (old self).has_record(cells, schema.record, lines)
      }
  }

  claim @ignored == old @ignored

  match part {
    :lead(lines, has_records) => {
      var writer = new_writer()
      @write_cells(edit writer, part.schema_in(schema), lines)
      @lead_cells = writer
      if has_records { "" } else { with_empty_cells(finished(writer), schema.record.names.size) }
    }
    :record(lines) => {
      var writer = @start_of_row(schema)
      @write_cells(edit writer, schema.record, lines)
      finished(writer)
    }
  }
}

// Returns what the user should know about the rows so far, which the CSV doesn't show.
pub fn ToCsv.notes(self) -> List<Text> {
  var notes = List<Text>()
  empty = [(@blanks, "blank"), (@overflows, "overflowed"), (@missing, "missing")]
    .filter(((count, _)) => count > 0)
    .map(((count, reason)) => "{count} {reason}")
  if not empty.is_empty() { notes.push("cells left empty: {empty.join(", ")}") }
  if @truncated > 0 {
    notes.push("numbers cut short by the end of their line: {@truncated}")
  }

  if @long_lines > 0 {
    notes.push("lines with text past the format's last column: {@long_lines}")
  }

  notes
}
