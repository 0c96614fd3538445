// Converts rows of CSV to a file's records, and any leads. A block is held back until it's whole,
// since read would refuse a file that ends inside one.
import ./counts { Tally }
import ./file_schema { FileSchema, Lead }
import ./from_csv { FromCsv }
import ./records { DataError, Record }
import ./rows { Row }
import ./schema { Schema, quoted }

// `text` has the lead's lines, and those of the records so far.
type Block { lead_cells: List<Text>, tally: Tally, text: List<u8> }

// The count is read from the lead's own lines, so it's the one that read will find.
fn Block.new(edit converter: FromCsv, lead: Lead, row: Row) -> Block fails DataError {
  text = converter.record(lead.schema, row)
  lines = text[..text.size - 1].split('\n').map(line => copy line)
  tally = Tally(lead.counter, lead.schema, Record { first_line: row.line, lines })
  Block { lead_cells: row.cells, tally, text }
}

fn Block.check_lead(self, schema: Schema, row: Row) fails DataError {
  if row.cells == @lead_cells { return }

  var index = 0
  while row.cells[index] == @lead_cells[index] { index += 1 }
  cell = "{schema.names[index]} {quoted(row.cells[index])}"
  first = "{quoted(@lead_cells[index])} on line {@tally.line}"
  fail DataError {
    line: row.line,
    message: "{cell} differs from {first}, whose block has only {@tally.progress()}",
  }
}

fn check_empty(schema: Schema, row: Row) fails DataError {
  index = row.cells.find_where(cell => cell.bytes.any(c => c != ' ')) else return
  fail DataError {
    line: row.line,
    message: "{schema.names[index]} {quoted(row.cells[index])} would be lost, since the count is 0",
  }
}

pub type FileWriter { unfinished: Block? }
  claim if @unfinished is some(block) { block.tally.due() > 0 }

pub fn FileWriter.new() -> FileWriter { FileWriter { unfinished: none } }

// Returns the lines of the block that this row completes, if it does.
fn FileWriter.add_to_block(
  edit self,
  edit converter: FromCsv,
  lead: Lead,
  record: Schema,
  take row: Row,
) -> List<u8>? fails DataError {
  // A later row of a block has the first one's lead, and the block is held back until it's whole.
  claim if succeeds and old @unfinished is some(before) {
    (old row).cells.first_items(lead.schema.names.size) == before.lead_cells
      and match (result, @unfinished) {
        (some(text), none) => before.tally.due() == 1 and before.text.is_prefix_of(text)
        (none, some(after)) => after.tally.due() == before.tally.due() - 1
          and after.lead_cells == before.lead_cells
          and before.text.is_prefix_of(after.text)
        else => false
      }
  }

  // A block's first row gives its lead, and is its first record.
  claim if succeeds and old @unfinished is none and @unfinished is some(after) {
    after.lead_cells == (old row).cells.first_items(lead.schema.names.size)
      and after.tally.done == 1
  }

  rest = Row { line: row.line, cells: row.cells.split_off(lead.schema.names.size) }
  var block = @unfinished.take() else Block(edit converter, lead, row)
  block.check_lead(lead.schema, row)
  if block.tally.count.is_zero() {
    check_empty(record, rest)
  } else {
    block.text.extend(converter.record(record, rest))
    block.tally.add_record()
  }

  if block.tally.is_full() { return take block.text }
  @unfinished = block
  none
}

// Returns the lines that can be printed now that this row has come, if there are any.
pub fn FileWriter.add(
  edit self,
  edit converter: FromCsv,
  schema: FileSchema,
  take row: Row,
) -> List<u8>? fails DataError {
  lead = schema.lead else return converter.record(schema.record, row)
  @add_to_block(edit converter, lead, schema.record, row)
}

pub fn FileWriter.finish(self) fails DataError {
  claim succeeds == (@unfinished is none)

  block = @unfinished else return
  fail DataError {
    line: block.tally.line,
    message: "the CSV ends after {block.tally.progress()} in this block",
  }
}
