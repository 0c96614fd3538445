// The command line, the files and the exit codes.
import cli
import io
import system
import ./audit { Audit }
import ./cells { Encoding }
import ./counts { CountError }
import ./descriptors { Count, FormatError, Positive }
import ./file_schema { FileLayout, FileSchema, LeadLayout }
import ./file_writer { FileWriter }
import ./from_csv { FromCsv }
import ./hazards { Hazard }
import ./header { header_names }
import ./layout { Layout, LayoutError }
import ./missing { Declaration, MissingError }
import ./names { NamesError }
import ./parts { PartReader }
import ./records { DataError }
import ./rows { RowReader }
import ./to_csv { Misfit, ToCsv }

// Reads and writes fixed-width data by its Fortran format, such as '(A8,I4,12F5.1)'.
data Options {
  names: Text?,  // name the values, as in 'id,year,12(temp,flag)'
  values: Positive?,  // a record has N values, and the format repeats to hold them
  missing: List<Declaration>,  // declare missing-value codes, as in -9999,M or temp=-99.9
  encoding: Encoding = :utf8,  // how the records' text is encoded
  lead: Text?,  // the file comes in blocks, which each start with this format
  count: Text?,  // the lead's field that counts a block's records, or two as in first..last
  command: Command,
}
  where (lead is none) == (count is none), "--lead and --count have to be given together",
    encoding is :utf8 or missing.all(declaration => declaration.has_ascii_codes()),
    "a missing-value code has to be ASCII with --encoding latin1"

type Command =
  | read(format: Text, file: cli.FileOrDash?, Read)    // convert records to CSV
  | write(format: Text, file: cli.FileOrDash?, Write)  // convert CSV to records
  | check(format: Text, file: cli.FileOrDash?, Check)  // flag what splitting at blanks gets wrong
  | explain(format: Text)                              // list where each value lies

data Read {
  skip: Count = 0,       // skip the first N lines
  no_header: Bool,       // leave out the row of names
  reasons: Bool,         // write <blank>, <overflow> or <missing CODE>, not an empty cell
  ignore: List<Misfit>,  // only note this hazard, and go on
}

data Write {
  implied: Bool,    // leave the decimal point out of F fields
  no_header: Bool,  // the first row is data
  round: Bool,      // round each number to the last digit that its descriptor shows
}

data Check {
  skip: Count = 0,       // skip the first N lines
  ignore: List<Hazard>,  // don't report this hazard
  summary: Bool,         // print only the counts
}

Check is cli.Cli { skip as "--skip N", ignore as "--ignore" }
Read is cli.Cli { skip as "--skip N", ignore as "--ignore" }
Write is cli.Cli

Options is cli.Cli {
  names as "--names LIST",
  values as "--values N",
  missing as "--missing CODES",
  encoding as "--encoding",
  lead as "--lead FORMAT",
  count as "--count COUNT",
  command as "COMMAND"
}

data LeadError { message: Text }

const data_code: u8 = 1
const usage_code: u8 = 2

// A literal takes a column for each of its bytes, so the format is encoded as the records are.
fn parse_format(format: Str, encoding: Encoding, values: Positive?) -> Layout {
  encoded = encoding.encode(format) else {
    at = format.char_list().find_where(c => Int(c) > 0xff) else panic("only Latin-1 lacks any")
    fail FormatError { position: at + 1, message: "Latin-1 doesn't have this character" }
  }

  Layout(descriptors.parse(encoded), values)
}

fn lead_for(options: Options) -> LeadLayout? {
  layout = parse_format(try options.lead, options.encoding, values: none) catch failure {
    fail LeadError {
      message: match failure {
        FormatError(e) => "at character {e.position}: {e.message}"
        LayoutError(e) => e.message
      },
    }
  }

  LeadLayout { layout, count: options.count else panic("--lead comes with --count") }
}

fn layout_for(format: Str, options: Options) -> FileLayout {
  record = parse_format(format, options.encoding, options.values)
  FileLayout { lead: lead_for(options), record }
}

fn given_names(shape: FileLayout, options: Options) -> List<Text>? {
  names.parse(
    try options.names,
    shape.value_count(),
    if shape.lead is none { "record" } else { "row" },
  )
}

fn schema_for(format: Str, options: Options) -> FileSchema {
  shape = layout_for(format, options)
  headings = given_names(shape, options) else names.numbered(shape.value_count())
  FileSchema(shape, headings, options.missing)
}

fn print_notes(notes: [Text]) {
  for note in notes { io.print_error("fortfmt: {note}") }
}

fn read(schema: FileSchema, take input: io.Reader, encoding: Encoding, options: Read) {
  var parts = PartReader(input, options.skip)
  var converter = ToCsv(encoding, gives_reasons: options.reasons, ignored: options.ignore)
  io.with_stdout(print => {
    if not options.no_header { print(to_csv.header(schema)) }
    while parts.next(schema) is some(part) { print(converter.row(schema, part)) }
  })

  print_notes(converter.notes())
}

// The CSV's header names the values, so --missing and --count need no --names here. Returns none if
// the CSV ends before its header.
fn schema_for_csv(
  edit rows: RowReader,
  take shape: FileLayout,
  options: Options,
  has_header: Bool,
) -> FileSchema? {
  var headings = given_names(shape, options)

  // These mistakes are refused even if the CSV is empty, or its header is wrong.
  for declaration in options.missing { declaration.check_codes() }
  if headings is some(given) { shape.check_count(given) }

  if has_header {
    headings =
      header_names(try rows.next(), shape, headings, missing.for_every_value(options.missing))
  }

  settled = headings else names.numbered(shape.value_count())
  FileSchema(shape, settled, options.missing)
}

fn write(schema: FileSchema, take rows: RowReader, encoding: Encoding, options: Write) {
  var converter = FromCsv(encoding, prefers_implied: options.implied, rounds: options.round)
  var writer = FileWriter()
  io.with_stdout(print => {
    while rows.next() is some(row) {
      if writer.add(edit converter, schema, row) is some(lines) { print(lines) }
    }

    writer.finish()
  })

  print_notes(converter.notes())
}

// Returns true if nothing was flagged.
fn check(schema: FileSchema, take input: io.Reader, encoding: Encoding, options: Check) -> Bool {
  var parts = PartReader(input, options.skip)
  var audit = Audit(encoding, options.ignore, lists_values: not options.summary)
  io.with_stdout(print => {
    while parts.next(schema) is some(part) {
      print(audit.add(part.schema_in(schema), part.lines(), parts.ends))
    }

    print(audit.summary())
  })

  audit.is_clean()
}

fn run(options: Options) -> u8 {
  match options.command {
    :read(format, file, own) =>
      read(schema_for(format, options), io.reader_or_stdin(file?.path()), options.encoding, own)
    :write(format, file, own) => {
      input = io.reader_or_stdin(file?.path())
      shape = layout_for(format, options)
      var rows = RowReader(input, shape)
      schema =
        schema_for_csv(edit rows, shape, options, has_header: not own.no_header) else return 0
      write(schema, rows, options.encoding, own)
    }
    :check(format, file, own) => {
      schema = schema_for(format, options)
      input = io.reader_or_stdin(file?.path())
      if not check(schema, input, options.encoding, own) { return data_code }
    }
    :explain(format) => io.write_stdout(schema_for(format, options).explain())
  }

  0
}

// Prints the message on standard error, with any control characters escaped, and returns the code.
fn report(exit_code: u8, message: Str) -> u8 {
  io.report(exit_code, "fortfmt: {system.unquoted_line(message)}")
}

fn main() -> u8 {
  options = cli.read<Options>("fortfmt") catch e { return cli.report(e) }
  run(options) catch failure {
    match failure {
      DataError(e) => report(data_code, "line {e.line}: {e.message}")
      FormatError(e) => report(usage_code, "the format, at character {e.position}: {e.message}")
      LayoutError(e) => report(usage_code, "the format can't be used: {e.message}")
      LeadError(e) => report(usage_code, "--lead: {e.message}")
      CountError(e) => report(usage_code, "--count: {e.message}")
      NamesError(e) => report(usage_code, "--names: {e.message}")
      MissingError(e) => report(usage_code, "--missing: {e.message}")
      io.Error(e) => report(usage_code, "{e}")
    }
  }
}
