// Converts rows of CSV to records.
import csv
import system
import unicode
import ./cells { Encoding, from_cell, stands_for }
import ./decimal { Decimal, Numeral }
import ./file_ends { is_join }
import ./file_schema { FileLayout }
import ./layout { Field, Line }
import ./missing { Code }
import ./reading { Value }
import ./records { DataError }
import ./rounding { rounded_for }
import ./schema { Schema, quoted }
import ./writing { FieldWriter, Piece, join_line }

pub data Row { line: Int, cells: List<Text> }

// Parses CSV a line at a time into rows that each have `width` cells.
pub type Rows { reader: csv.LineReader, width: Size, has_leads: Bool }

pub fn Rows.new(layout: FileLayout) -> Rows {
  var reader = csv.line_reader(',')
  reader.max_row_bytes = system.no_limit
  Rows { reader, width: layout.value_count(), has_leads: layout.lead is not none }
}

fn Rows.outcome(self, step: csv.LineResult) -> Row? {
  match step {
    :need_input => none
    :invalid(reason) => fail DataError { line: @reader.error_line(), message: "{reason.message()}" }
    :row if @reader.row.size == @width => Row { line: @reader.line, cells: @reader.row }
    :row => {
      cells = @reader.row.size.with_noun("cell", "cells")
      holder = if @has_leads { "a record with its lead" } else { "a record" }
      fail DataError {
        line: @reader.line,
        message: "the row has {cells}, and {holder} has {@width}",
      }
    }
  }
}

// Returns the row that this line completes, if it does. With only one column, a blank line is a row
// whose cell is empty, and skipping it would move every later value up.
pub fn Rows.add(edit self, line: [u8]) -> Row? fails DataError {
  // No cell is left without a field.
  claim if succeeds and result is some(row) { row.cells.size == @width }

  is_empty_cell = @width == 1 and line.is_empty() and not @reader.is_mid_row()
  step = @reader.add_line(if is_empty_cell { `""` } else { line })
  @outcome(step)
}

pub fn Rows.finish(edit self) fails DataError {
  step = @reader.end()
  _ = @outcome(step)
}

fn Row.has_value_for(self, field: Field, codes: [Code]) -> Bool {
  from_cell(@cells[field.index], field, codes, :utf8) is not some(:unreadable)
}

// One number's cell shows that a row is data. A code or a logical, such as M or T, may be a
// heading, so those only count if no other cell shows a header. A text never shows either.
fn Row.looks_like_data(self, layout: FileLayout, codes: [Code]) -> Bool {
  var fields = layout.fields()
  fields.retain(field => field.kind is not :text)
  fields.any(field => field.is_number() and @has_value_for(field, []))
    or (not fields.is_empty() and fields.all(field => @has_value_for(field, codes)))
}

// Returns the names in the first row. It has to be a header, since taking data for one would lose a
// record. `codes` are those that are declared for every value.
pub fn header_names(
  take header: Row,
  layout: FileLayout,
  names: [Text]?,
  codes: [Code],
) -> List<Text> fails DataError {
  for edit cell in header.cells { cell = unicode.trim(cell) }
  if names is some(expected) {
    if header.cells == expected { return header.cells }
    fail DataError { line: header.line, message: "the header doesn't match --names" }
  }

  if header.looks_like_data(layout, codes) {
    fail DataError {
      line: header.line,
      message: "this looks like data, so give --no-header or --names",
    }
  }

  header.cells
}

pub type FromCsv {
  encoding: Encoding,
  prefers_implied: Bool,
  rounds: Bool,
  is_first_line: Bool = true,
  blank_numbers: Size = 0,
  rounded_numbers: Size = 0,
}

pub fn FromCsv.new(encoding: Encoding, prefers_implied: Bool, rounds: Bool = false) -> FromCsv {
  FromCsv { encoding, prefers_implied, rounds }
}

fn refusal(schema: Schema, field: Field, row: Row, problem: Str) -> DataError {
  cell = quoted(row.cells[field.index])
  DataError { line: row.line, message: "{schema.names[field.index]} {cell} {problem}" }
}

// Fortran reads blanks as zero, so an empty cell gets the first of its codes that fits.
fn FromCsv.stand_in(edit self, field: Field, codes: [Code], writer: FieldWriter) -> Piece {
  if field.kind is not :text {
    for code in codes {
      if writer.stand_in(code) is some(text) {
        return Piece { field, value: :missing(code.text), text, is_stand_in: true }
      }
    }
  }

  if field.is_number() { @blank_numbers += 1 }
  Piece { field, value: :blank, text: List.filled(field.width, ' '), is_stand_in: true }
}

// Whether the value is the cell's own. If `rounds`, a number is the cell's once that's rounded,
// and never comes from a code.
spec fn says_its_cell(
  value: Value,
  schema: Schema,
  field: Field,
  row: Row,
  encoding: Encoding,
  rounds: Bool,
) -> Bool {
  row.cells.get(field.index) is some(cell)
    and schema.codes.get(field.index) is some(codes)
    and if rounds and value is :number(number) {
      Decimal.parse(cell.trim_chars(" ")) is some(given)
        and not codes.any(code => code.is_value_of(given))
        and number.is_same_as(rounded_for(field, given) else given)
    } else {
      stands_for(value, cell, codes, encoding)
    }
}

spec fn is_empty_integer(field: Field, row: Row) -> Bool {
  field.kind is :integer(_)
    and row.cells.get(field.index) is some(cell)
    and cell.bytes.all(c => c == ' ')
}

// Whether any number in the field has neither a point nor an exponent.
spec fn has_only_plain_number(field: Field, line: [u8]) -> Bool {
  numeral = Numeral.parse(field.text_in(line).trim_chars(" ")) else return true
  numeral.fraction is none and numeral.exponent is none
}

fn FromCsv.piece(edit self, schema: Schema, field: Field, row: Row) -> Piece {
  claim @encoding == old @encoding and @rounds == old @rounds
  claim if succeeds {
    result.field == field
      and result.text.size == field.width
      and says_its_cell(result.value, schema, field, row, @encoding, @rounds)
      and (result.is_stand_in or not is_empty_integer(field, row))
  }

  codes = schema.codes[field.index]
  writer = FieldWriter(field, codes, @prefers_implied)
  value = from_cell(row.cells[field.index], field, codes, @encoding)
    else return @stand_in(field, codes, writer)

  if @rounds and value is :number(given) and rounded_for(field, given) is some(number) {
    text = writer.write(:number(number)) else {
      problem = "rounds to {number.text()}, which can't be written exactly as {field.descriptor()}"
      fail refusal(schema, field, row, problem)
    }

    @rounded_numbers += 1
    return Piece { field, value: :number(number), text }
  }

  if writer.write(value) is some(text) { return Piece { field, value, text } }
  if value is :missing(mark) and not codes.any(code => code.text == mark) {
    fail refusal(schema, field, row, "needs its code to be declared with --missing")
  }

  fail refusal(schema, field, row, "can't be written exactly as {field.descriptor()}")
}

fn FromCsv.line(edit self, schema: Schema, shape: Line, row: Row) -> List<u8> fails DataError {
  // Each field of the line reads back as what its own cell says.
  claim if succeeds {
    every field in shape.fields {
      says_its_cell(schema.read(field, result), schema, field, row, @encoding, @rounds)
    }
  }

  // It fits its format, so read needs no --ignore for it.
  claim if succeeds and schema.layout.lines.has(shape) {
    result.size <= shape.width and shape.fields.all(field => field.end() <= result.size)
  }

  // Nor does read stop at its start.
  claim if succeeds { not is_join(shape, result) }

  // An empty cell under I never becomes a number that Fortran can't read there.
  claim if succeeds {
    every field in shape.fields {
      if is_empty_integer(field, row) { has_only_plain_number(field, result) }
    }
  }

  var pieces = List<Piece>()
  pieces.reserve(shape.fields.size)
  for done, field in shape.fields {
    invariant @encoding == old @encoding and @rounds == old @rounds and pieces.size == done
    invariant every at, piece in pieces {
      piece.field == shape.fields[at]
        and piece.text.size == piece.field.width
        and says_its_cell(piece.value, schema, piece.field, row, @encoding, @rounds)
        and (piece.is_stand_in or not is_empty_integer(piece.field, row))
    }

    pieces.push(@piece(schema, field, row))
  }

  line = join_line(schema, shape.captions, pieces) catch e {
    fail refusal(
      schema,
      e.field,
      row,
      "shares columns with a value that's spelled differently there",
    )
  }

  is_first_line = replace(edit @is_first_line, false)
  if file_ends.problem_writing(shape, line, is_first_line) is some(message) {
    fail DataError { line: row.line, message }
  }

  line
}

// Returns the record's lines.
pub fn FromCsv.record(edit self, schema: Schema, row: Row) -> List<u8> fails DataError {
  var record = List<u8>()
  for shape in schema.layout.lines {
    record.extend(@line(schema, shape, row))
    record.push('\n')
  }

  record
}

// Returns what the user should know about the records so far.
pub fn FromCsv.notes(self) -> List<Text> {
  var notes = List<Text>()
  if @blank_numbers > 0 {
    notes.push("numbers left blank, which Fortran reads as zero: {@blank_numbers} (see --missing)")
  }

  if @rounded_numbers > 0 { notes.push("numbers rounded: {@rounded_numbers}") }
  notes
}
