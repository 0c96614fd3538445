// Converts rows of CSV to blocks. A block is held back until it's whole, since read would refuse a
// file that ends inside one.
import ./counts { Tally }
import ./file_schema { Lead }
import ./from_csv { FromCsv, Row }
import ./records { DataError, Record }
import ./schema { Schema, quoted }

// `text` has the lead's lines, and those of the records so far.
type Block { lead_cells: List<Text>, tally: Tally, text: List<u8> }

// The count is read from the lead's own lines, so it's the one that read will find.
fn Block.new(edit converter: FromCsv, lead: Lead, row: Row) -> Block fails DataError {
  text = converter.record(lead.schema, row)
  lines = text[..text.size - 1].split('\n').map(line => copy line)
  tally = Tally(lead.counter, lead.schema, Record { first_line: row.line, lines })
  Block { lead_cells: row.cells, tally, text }
}

fn Block.check_lead(self, schema: Schema, row: Row) fails DataError {
  for index, cell in row.cells {
    if cell != @lead_cells[index] {
      first = "{quoted(@lead_cells[index])} on line {@tally.line}"
      fail DataError {
        line: row.line,
        message: "{schema.names[index]} {quoted(cell)} differs from {first}, whose block has only {@tally.progress()}",
      }
    }
  }
}

fn check_empty(schema: Schema, row: Row) fails DataError {
  index = row.cells.find_where(cell => cell.bytes.any(c => c != ' ')) else return
  fail DataError {
    line: row.line,
    message: "{schema.names[index]} {quoted(row.cells[index])} would be lost, since the count is 0",
  }
}

pub type BlockWriter { unfinished: Block? }

pub fn BlockWriter.new() -> BlockWriter { BlockWriter { unfinished: none } }

// Returns the lines of the block that this row completes, if it does.
pub fn BlockWriter.add(
  edit self,
  edit converter: FromCsv,
  lead: Lead,
  record: Schema,
  take row: Row,
) -> List<u8>? fails DataError {
  rest = Row { line: row.line, cells: row.cells.split_off(lead.schema.names.size) }
  var block = @unfinished.take() else Block(edit converter, lead, row)
  block.check_lead(lead.schema, row)
  if block.tally.count.is_zero() {
    check_empty(record, rest)
  } else {
    block.text.extend(converter.record(record, rest))
    block.tally.add_record()
  }

  if block.tally.is_full() { return take block.text }
  @unfinished = block
  none
}

pub fn BlockWriter.finish(self) fails DataError {
  block = @unfinished else return
  fail DataError {
    line: block.tally.line,
    message: "the CSV ends after {block.tally.progress()} in this block",
  }
}
