// Parses the rows of CSV that write is given.
import csv
import io
import system
import ./file_schema { FileLayout }
import ./records { DataError }

pub data Row { line: Int, cells: List<Text> }

// Parses CSV a line at a time into rows that each have `width` cells.
pub type RowReader { input: io.Reader, parser: csv.LineReader, width: Size, has_leads: Bool }

pub fn RowReader.new(take input: io.Reader, layout: FileLayout) -> RowReader {
  var parser = csv.line_reader(',')
  parser.max_row_bytes = system.no_limit
  RowReader { input, parser, width: layout.value_count(), has_leads: layout.lead is not none }
}

fn RowReader.outcome(self, step: csv.LineResult) -> Row? {
  match step {
    :need_input => none
    :invalid(reason) => fail DataError { line: @parser.error_line(), message: "{reason.message()}" }
    :row if @parser.row.size == @width => Row { line: @parser.line, cells: @parser.row }
    :row => {
      cells = @parser.row.size.with_noun("cell", "cells")
      holder = if @has_leads { "a record with its lead" } else { "a record" }
      fail DataError {
        line: @parser.line,
        message: "the row has {cells}, and {holder} has {@width}",
      }
    }
  }
}

// Returns the row that this line completes, if it does. With only one column, a blank line is a row
// whose cell is empty, and skipping it would move every later value up.
fn RowReader.add(edit self, line: [u8]) -> Row? fails DataError {
  // No cell is left without a field.
  claim if succeeds and result is some(row) { row.cells.size == @width }

  is_empty_cell = @width == 1 and line.is_empty() and not @parser.is_mid_row()
  step = @parser.add_line(if is_empty_cell { `""` } else { line })
  @outcome(step)
}

// Returns none once the CSV has ended, and fails if that was inside a row.
pub fn RowReader.next(edit self) -> Row? {
  while @input.read_line() is some(line) {
    if @add(line) is some(row) { return row }
  }

  step = @parser.end()
  _ = @outcome(step)
  none
}
