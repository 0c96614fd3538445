// Converts rows of CSV to records.
import ./cells { Encoding, from_cell, stands_for }
import ./decimal { Decimal, Numeral }
import ./file_ends { is_join }
import ./layout { Field, Line }
import ./missing { Code }
import ./reading { Value }
import ./records { DataError }
import ./rounding { rounded_for }
import ./rows { Row }
import ./schema { Schema, quoted }
import ./writing { Content, FieldWriter, Piece, join_line }

pub type FromCsv {
  encoding: Encoding,
  prefers_implied: Bool,
  rounds: Bool,
  is_first_line: Bool = true,
  blank_numbers: Size = 0,
  rounded_numbers: Size = 0,
}

pub fn FromCsv.new(encoding: Encoding, prefers_implied: Bool, rounds: Bool) -> FromCsv {
  FromCsv { encoding, prefers_implied, rounds }
}

fn refusal(schema: Schema, field: Field, row: Row, problem: Str) -> DataError {
  cell = quoted(row.cells[field.index])
  DataError { line: row.line, message: "{schema.names[field.index]} {cell} {problem}" }
}

// Fortran reads blanks as zero, so an empty cell gets the first of its codes that fits.
fn FromCsv.piece_for_empty(edit self, field: Field, codes: [Code], writer: FieldWriter) -> Piece {
  if field.kind is not :text {
    for code in codes {
      content = Content.stand_in(code.text)
      if writer.write(content) is some(text) { return Piece { field, content, text } }
    }
  }

  if field.is_number() { @blank_numbers += 1 }
  Piece { field, content: :given(:blank), text: List.filled(field.width, ' ') }
}

// Returns whether that changed the value.
fn round(edit value: Value, field: Field) -> Bool {
  :number(number) = value else return false
  value = :number(rounded_for(field, number) else return false)
  true
}

// Says why the field can't hold the content.
fn why_refused(field: Field, codes: [Code], content: Content, is_rounded: Bool) -> Text {
  match content {
    :given(:missing(mark)) if not codes.any(code => code.text == mark) =>
      "needs its code to be declared with --missing"
    :given(:number(number)) if is_rounded =>
      "rounds to {number.text()}, which can't be written exactly as {field.descriptor()}"
    else => "can't be written exactly as {field.descriptor()}"
  }
}

// Whether the value is the cell's own. If `rounds`, a number is the cell's once that's rounded,
// and never comes from a code.
spec fn says_its_cell(
  value: Value,
  schema: Schema,
  field: Field,
  row: Row,
  encoding: Encoding,
  rounds: Bool,
) -> Bool {
  row.cells.get(field.index) is some(cell)
    and schema.codes.get(field.index) is some(codes)
    and if rounds and value is :number(number) {
      Decimal.parse(cell.trim_chars(" ")) is some(given)
        and not codes.any(code => code.is_value_of(given))
        and number.is_same_as(rounded_for(field, given) else given)
    } else {
      stands_for(value, cell, codes, encoding)
    }
}

spec fn is_empty_integer(field: Field, row: Row) -> Bool {
  field.kind is :integer(_)
    and row.cells.get(field.index) is some(cell)
    and cell.bytes.all(c => c == ' ')
}

// Whether any number in the field has neither a point nor an exponent.
spec fn has_only_plain_number(field: Field, line: [u8]) -> Bool {
  numeral = Numeral.parse(field.text_in(line).trim_chars(" ")) else return true
  numeral.fraction is none and numeral.exponent is none
}

// Whether the piece fills its field with what its cell says.
spec fn FromCsv.is_from_cell(self, piece: Piece, schema: Schema, row: Row) -> Bool {
  piece.text.size == piece.field.width
    and says_its_cell(piece.content.value(), schema, piece.field, row, @encoding, @rounds)
    and (piece.content is :stand_in(_) | :given(:blank) or not is_empty_integer(piece.field, row))
}

fn FromCsv.piece(edit self, schema: Schema, field: Field, row: Row) -> Piece {
  claim @encoding == old @encoding and @rounds == old @rounds
  claim if succeeds { result.field == field and @is_from_cell(result, schema, row) }

  codes = schema.codes[field.index]
  writer = FieldWriter(field, codes, @prefers_implied)
  var value = from_cell(row.cells[field.index], field, codes, @encoding)
    else return @piece_for_empty(field, codes, writer)

  is_rounded = @rounds and round(edit value, field)
  content = Content.given(value)
  text = writer.write(content)
    else fail refusal(schema, field, row, why_refused(field, codes, content, is_rounded))

  if is_rounded { @rounded_numbers += 1 }
  Piece { field, content, text }
}

fn FromCsv.line(edit self, schema: Schema, shape: Line, row: Row) -> List<u8> fails DataError {
  // Each field of the line reads back as what its own cell says.
  claim if succeeds {
    every field in shape.fields {
      says_its_cell(schema.read(field, result), schema, field, row, @encoding, @rounds)
    }
  }

  // It fits its format, so read needs no --ignore for it.
  claim if succeeds and schema.layout.lines.has(shape) {
    result.size <= shape.width and shape.fields.all(field => field.end() <= result.size)
  }

  // Nor does read stop at its start.
  claim if succeeds { not is_join(shape, result) }

  // An empty cell under I never becomes a number that Fortran can't read there.
  claim if succeeds {
    every field in shape.fields {
      if is_empty_integer(field, row) { has_only_plain_number(field, result) }
    }
  }

  var pieces = List<Piece>()
  pieces.reserve(shape.fields.size)
  for done, field in shape.fields {
    invariant @encoding == old @encoding and @rounds == old @rounds and pieces.size == done
    invariant every at, piece in pieces {
      piece.field == shape.fields[at] and (old self).is_from_cell(piece, schema, row)
    }

    pieces.push(@piece(schema, field, row))
  }

  line = join_line(schema, shape.captions, pieces) catch e {
    fail refusal(
      schema,
      e.field,
      row,
      "shares columns with a value that's spelled differently there",
    )
  }

  is_first_line = replace(edit @is_first_line, false)
  if file_ends.problem_writing(shape, line, is_first_line) is some(message) {
    fail DataError { line: row.line, message }
  }

  line
}

// Returns the record's lines.
pub fn FromCsv.record(edit self, schema: Schema, row: Row) -> List<u8> fails DataError {
  var record = List<u8>()
  for shape in schema.layout.lines {
    record.extend(@line(schema, shape, row))
    record.push('\n')
  }

  record
}

// Returns what the user should know about the records so far.
pub fn FromCsv.notes(self) -> List<Text> {
  var notes = List<Text>()
  if @blank_numbers > 0 {
    notes.push("numbers left blank, which Fortran reads as zero: {@blank_numbers} (see --missing)")
  }

  if @rounded_numbers > 0 { notes.push("numbers rounded: {@rounded_numbers}") }
  notes
}
